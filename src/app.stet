// The state of the interface, and what the professor can do to it. There are no ports here.
import ./form { Form }
import ./office { Office }

// What the keys act on.
pub type Mode = browsing | filling(Form)

pub type App { pub readonly office: Office, pub selected: Size = 0, pub mode: Mode = :browsing }

pub fn App.new(take office: Office) -> App { App { office } }

pub fn App.submit_form(edit self) {
  :filling(form) = copy @mode else return
  @selected = form.submit(edit @office) catch mistake {
    @mode = :filling(Form { ..form, mistake })
    return
  }

  @mode = :browsing
}
