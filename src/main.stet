// Sorts a shelter's photo day by animal. NOTES.md lists the rules that must always hold.
import cores
import settings
import system
import server/attachments
import server/auth
import server/config
import server/http
import server/members
import server/saved_state
import ./access { Role }
import ./accounts
import ./animals
import ./cameras
import ./choices
import ./days
import ./downloads
import ./galleries
import ./leaving_out
import ./photos
import ./publishing
import ./sorting { Sorter }
import ./state { database }
import ./uploads
import ./visits

const store_options = saved_state.Options {
  members: members.Options { max_members: 5_000 },
  files: attachments.Options { max_bytes_per_owner: 200 << 30 },  // An owner is a day.
}

fn add_routes(edit router: http.Router<Text>) {
  // Only these routes can reach a picture's file, so a new one can't go round the gallery's check.
  claim never uses saved_state.Database.upload_folder except [
    downloads.show,
    galleries.download,
    uploads.upload,
  ]
  claim never uses files except [
    downloads.show,
    galleries.download,
    uploads.upload,
    saved_state.Store,
  ]

  // No request gives a role above admin, and the library checks ranks before anyone is removed.
  claim before members.set_role(_, _, role, _, _) { role <= Int(Role.admin) }
  claim before members.remove_account(_, _, permission, _) {
    any members.as_staff(_) returned by_rank { identical(permission, by_rank) }
  }

  claim members.delete_account never called

  accounts.add_routes(edit router)
  animals.add_routes(edit router)
  days.add_routes(edit router)
  publishing.add_routes(edit router)
  visits.add_routes(edit router)
  cameras.add_routes(edit router)
  uploads.add_routes(edit router)
  downloads.add_routes(edit router)
  choices.add_routes(edit router)
  leaving_out.add_routes(edit router)
  photos.add_routes(edit router)
  galleries.add_routes(edit router)
  router.health("/healthz", () => true)
}

fn sign_in(request: http.SignInRequest) -> auth.SignIn<Text> {
  members.identify_caller(request, database.members())
}

pub fn main() {
  system.private_file_modes()  // so that this machine's other users can't read what it saves
  host = settings.host("HOST") else "127.0.0.1"
  port = settings.port("PORT") else 8080
  http_config = http.Config { max_body: 65_536, staff_role: Int(Role.staff), logged_params: ["id"] }

  // Check the settings first, since opening the data may upgrade it, and that can't be undone.
  http_config.validate(host)
  with saved_state.Store = database.open(store_options) {
    members.add_admin_from_env("ADMIN_NAME", "ADMIN_PASSWORD", database, role: Int(Role.owner))
    cores.each(config.core_count(port), _ => {
      http.serve(
        host,
        port,
        http_config,
        sign_in,
        http.coded_errors,
        add_routes,
        store: database.upkeep(),
      )
    })
  }
}

// Sorting can be slow, and every writer waits for a change. So the only change that sorts is
// publishing, which is for staff, and whose check can't be done apart from it.
claim before Sorter.for_cameras inside saved_state.Database.read, publishing.publish_if_ready {
  true
}
