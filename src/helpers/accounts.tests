// Signing in, inviting people and naming them.
import calls { Edit }
import test_tabs { BrowserTab, css }
import server/scenarios {
  Checkpoint, TestClient, anonymous, as_user, becomes_true, checkpoint, last_as_reply, start,
}
import ../account
import ../people
import ../reset
import ../roles { Role }
import ../state { UserName }

// The settings in `play` add a manager, who is `signed_in("manager")`.
pub fn signed_in(name: Str) -> TestClient {
  signing_in = Server.account.sign_in("{name}@example.com", "a-password")
  as_user(name).with_login(anonymous().post_call(signing_in))
}

pub fn sign_in_by_form(tab: BrowserTab, name: Str, password: Str) {
  tab.type("Email", "{name}@example.com")
  tab.type("Password", password)
  tab.click("Sign in")
}

// Restarts the server with a new ADMIN_EMAIL, and returns that manager.
pub fn added_at_start(user: Str) -> TestClient {
  start(["ADMIN_EMAIL={user}@example.com"])
  signed_in(user)
}

// Returns the code in the newest mail to them, which starts with that or with a link that ends in
// it.
pub fn mailed_code(name: Str, since: Checkpoint) -> Text {
  to_them: Text = "MAIL {name}@example.com"
  expect becomes_true(20s, () => not since.outgoing_calls(to_them).is_empty())
  line = copy last_as_reply(since.outgoing_calls(to_them)).body.lines()[0]
  Text(line.cut('#').1 else line)
}

// Returns the code in their link.
pub fn send_invitation(sender: TestClient, name: Str, role: Role = :staff) -> Text {
  since = checkpoint()
  sender.send(Server.people.invite(name, "{name}@example.com", role))
  mailed_code(name, since)
}

pub fn link_works(code: Str) -> Bool {
  anonymous().post_call(Server.reset.set_password(code, "a-password")).status() == 200
}

// Returns someone whom the manager has invited, and their account's id.
pub fn invited(name: Str, role: Role = :viewer) -> (TestClient, Text) {
  manager = signed_in("manager")
  anonymous().send(Server.reset.set_password(send_invitation(manager, name, role), "a-password"))
  (signed_in(name), id_of(manager, name))
}

pub fn id_of(staff: TestClient, name: Str) -> Text {
  everyone = staff.send(Server.people.list())
  copy (everyone.first_where(it => it.email == "{name}@example.com") else panic("not listed")).id
}

pub fn shown_name(client: TestClient) -> Text { client.send(Server.account.me()).name }

pub fn change_name(client: TestClient, wanted: UserName) {
  _ = client.send(Server.account.rename(Edit.of(client.send(Server.account.me()).name, wanted)))
}

pub fn listed_names(manager: TestClient) -> List<Text> {
  manager.send(Server.people.list()).map(it => it.name)
}

// Each name in People, with who invited them.
pub fn inviters(manager: TestClient) -> List<Text> {
  tab = manager.open_tab("/people")
  expect tab.texts(css("thead th"))[3] == "Invited by"
  tab.texts(css("tbody tr > *")).chunks(5).map(row => "{row[0]}: {row[3]}")
}
