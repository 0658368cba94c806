// The people in a scene.
import test_tabs { BrowserTab }
import server/scenarios {
  Checkpoint, Reply, TestClient, anonymous, as_user, becomes_true, checkpoint, last_as_reply,
}
import ../../share/joining { anyone_may_join }
import ../account
import ../people
import ../reset
import ../roles { Role }

// Returns someone who has created their own account, if the app lets them.
pub fn joined(name: Str) -> TestClient {
  if not anyone_may_join { return invited(name).0 }
  since = checkpoint()
  _ = post_join(name, none)
  as_user(name).with_login(post_join(name, mailed_code(name, since)))
}

pub fn post_join(name: Str, code: Text?) -> Reply {
  anonymous().post_call(Server.account.join(name, "{name}@example.com", "a-password", code))
}

// Returns the code in the newest mail to them, which starts with that or with a link that ends in
// it.
pub fn mailed_code(name: Str, since: Checkpoint) -> Text {
  to_them: Text = "MAIL {name.lower_ascii()}@example.com"
  expect becomes_true(20s, () => not since.outgoing_calls(to_them).is_empty())
  line = copy last_as_reply(since.outgoing_calls(to_them)).body.lines()[0]
  Text(line.cut('#').1 else line)
}

// The settings in `play` add a trainer, who is `signed_in("tess")`.
pub fn signed_in(name: Str) -> TestClient {
  signing_in = Server.account.sign_in("{name}@example.com", "a-password")
  as_user(name).with_login(anonymous().post_call(signing_in))
}

// Returns someone whom Tess has invited, and their account's id. Their address is `mailbox` at
// example.com, or else their name.
pub fn invited(name: Str, role: Role = :client, mailbox: Str? = none) -> (TestClient, Text) {
  (tess, since, login) = (signed_in("tess"), checkpoint(), mailbox else name)
  tess.send(Server.people.invite(name, "{login.lower_ascii()}@example.com"))
  anonymous().send(Server.reset.set_password(mailed_code(login, since), "a-password"))
  id = id_of(tess, login)
  if role is :trainer { tess.send(Server.people.set_role(id, role)) }
  (signed_in(login), id)
}

pub fn id_of(trainer: TestClient, name: Str) -> Text {
  everyone = trainer.send(Server.people.list())
  copy (everyone.first_where(it => Str(it.email) == "{name.lower_ascii()}@example.com")
    else panic("not listed")).id
}

pub fn join_by_form(tab: BrowserTab, name: Str) {
  if not anyone_may_join {
    _ = invited(name)
    return sign_in_by_form(tab, name, "a-password")
  }

  tab.click("Create an account")
  tab.type("Email", "{name}@example.com")
  tab.type("Name", name)
  tab.type("Password", "a-password")
  since = checkpoint()
  tab.click("Join")
  tab.type("Code", mailed_code(name, since))
  tab.click("Join")
}

pub fn sign_in_by_form(tab: BrowserTab, name: Str, password: Str) {
  tab.type("Email", "{name}@example.com")
  tab.type("Password", password)
  tab.click("Sign in")
}
