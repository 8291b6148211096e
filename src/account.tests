// Scenes get their users from `signed_in`, and from `invited` in people.tests.
import test_tabs { BrowserTab, css, open_tab }
import server/scenarios {
  Checkpoint, Reply, TestClient, anonymous, as_user, becomes_true, checkpoint, last_as_reply,
}
import ../share/roles { Role }
import ./main { play }
import ./people
import ./people { invited }

// Returns the code in the newest mail to them, which starts with a link that ends in it.
pub fn mailed_code(name: Str, since: Checkpoint) -> Text {
  to_them: Text = "MAIL {name.lower_ascii()}@example.com"
  expect becomes_true(20s, () => not since.outgoing_calls(to_them).is_empty())
  line = copy last_as_reply(since.outgoing_calls(to_them)).body.lines()[0]
  Text(line.cut('#').1 else line)
}

// The settings in `play` add a coordinator, who is `signed_in("admin")`.
pub fn signed_in(name: Str) -> TestClient {
  signing_in = Server.account.sign_in("{name}@example.com", "a-password")
  as_user(name).with_login(anonymous().post_call(signing_in))
}

pub fn sign_in_by_form(tab: BrowserTab, name: Str, password: Str) {
  tab.type("Email", "{name}@example.com")
  tab.type("Password", password)
  tab.click("Sign in")
}

test "signing in takes the right password, which its owner can change" with scenarios, test_tabs {
  play(() => {
    (_, tab) = (invited("ann"), open_tab("/"))
    sign_in_by_form(tab, "ann", "a-wrong-one")
    expect tab.is_visible("Those details don't match an account.")
    sign_in_by_form(tab, "ann", "a-password")
    tab.visit("/account")
    tab.type("Current password", "a-password")
    tab.type("New password", "another-password")
    tab.click("Change password")
    expect tab.is_visible("Your password has been changed.")
  })
}

test "the first coordinator gives their own name" with scenarios, test_tabs {
  play(() => {
    tab = signed_in("admin").open_tab("/account")
    tab.type("Your name", "Ines")
    tab.click("Change name")
    expect tab.has_text("Account menu", "Ines")
  })
}

test "each person starts where their work is, and can sign out" with scenarios, test_tabs {
  play(() => {
    (role, home) = each((Role.depot, "Depot"), (Role.driver, "Van"), (Role.coordinator, "Depot"))
    tab = invited("ann", role).0.open_tab("/")
    expect tab.texts(css("nav [aria-current=page]")) == [home]
    tab.click("Account menu")
    expect tab.is_visible("People") == (role is :coordinator)
    tab.click("Sign out")
    expect tab.is_visible("Forgot your password?") and not tab.is_visible("Account menu")
  })
}

test "an open screen is hidden once its owner has been disabled" with scenarios, test_tabs {
  play(() => {
    (ann, id) = invited("ann")
    tab = ann.open_tab("/depot")
    signed_in("admin").send(Server.people.set_disabled(id, true))
    expect becomes_true(2m, () => tab.is_visible("Your session has ended."))
    expect not tab.is_visible("At the depot")
  })
}

test "the page is told each role's duties" with scenarios {
  play(() => {
    (role, duties) = each(
      (Role.depot, "packing"),
      (Role.driver, "driving"),
      (Role.coordinator, "packing driving planning"),
    )
    me = invited("ann", role).0.send(Server.account.me())
    expect me.duties.map(it => it.name).join(" ") == duties
  })
}
