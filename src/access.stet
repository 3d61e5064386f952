// Who may do what. Everyone works for one shelter, and a role includes those below it.
import json { Json }

// A role's position is what's saved in an account, so don't reorder these.
pub type Role = site | volunteer | staff | admin
pub Role is Json
