// Sends a picture's file, to a volunteer or from a gallery.
import error
import server/attachments
import server/http { Request }
import server/verbs { Verbs }
import ./access { Volunteer }
import ./state { database, Photo }

pub fn add_routes(edit router: http.Router<Text>) { router.stream("GET /photos/:id/file", show) }

// A repeated upload may replace the file after `find` returns, and before it's opened. This then
// finds the picture again, and sends its new file.
pub fn send_file(edit out: http.Stream, request: Request, find: fn() -> Photo fails error.Error) {
  loop {
    photo = find()
    attachments.show(
      request,
      database.upload_folder(),
      photo.file,
      photo.media_type,
      edit out,
    ) catch e {
      // The status is 0 until a response begins. After that it's too late to send another file.
      has_sent_nothing = out.status() == 0
      if has_sent_nothing and find().file != photo.file { continue }
      fail e
    }

    return
  }
}

fn show(_: Volunteer, edit out: http.Stream, request: Request, id: Str) {
  send_file(edit out, request, () => error.found(database.state().photos.get(id)))
}
