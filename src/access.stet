// Who may do what. Everyone works for one shelter, and a role includes those below it.
import error
import json { Json }
import server/saved_state { Tx }
import server/verbs
import ./state { Choice, State }

// A role's position is what's saved in an account, so don't reorder these. `site` is the adoption
// site, and `volunteer` is a handler or a photographer. Only `ADMIN_NAME` makes an `owner`.
pub type Role = site | volunteer | staff | admin | owner
pub Role is Json

// A caller who is a volunteer or on the staff.
pub type Volunteer = verbs.HasRole<Text, 1>

expect Int(Role.volunteer) == 1

// Call this before changing a day's log, cameras or pictures.
pub fn check_may_change_day(state: State, tx: Tx, day: Str) {
  if error.found(state.days.get(day)).is_published and not is_staff(tx) {
    fail error.forbidden("only staff can change a published day", code: "published")
  }
}

// Whether whoever is making this change is on the staff.
pub fn is_staff(tx: Tx) -> Bool {
  // The store's rules ask this too, so they wouldn't notice if it let a volunteer in.
  claim if tx.role == Int(Role.site) or tx.role == Int(Role.volunteer) { not result }
  claim if tx.role == Int(Role.staff) or tx.role == Int(Role.admin) or tx.role == Int(Role.owner) {
    result
  }

  tx.role >= Int(Role.staff)
}

// Call this before replacing a picture's choice.
pub fn check_may_replace(tx: Tx, choice: Choice?) {
  if choice is some(earlier) and earlier.by != tx.user_id and not is_staff(tx) {
    fail error.forbidden("only staff can overrule someone else's choice", code: "already_chosen")
  }
}
