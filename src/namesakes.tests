// No two people are given the same name.
import calls { Edit }
import tasks
import test_tabs { css }
import server/scenarios { TestClient, anonymous, checkpoint, start, wait }
import ./account { UserName, mailed_code, signed_in }
import ./main { play }
import ./people { id_of, invited }
import ./service { open_service, refusal }
import ./reset

with scenarios, test_tabs

const taken = "Someone else already has that name."

// Returns what the person is told, or "" if it works.
fn renaming(person: TestClient, name: UserName) -> Text {
  change = Edit.of(person.send(Server.account.me()).name, name)
  _ = person.send(Server.account.rename(change)) catch error { return error.message }
  ""
}

fn inviting(name: Str, login: Str) -> Text {
  refusal(signed_in("admin"), Server.people.invite(name, "{login}@example.com", :depot))
}

fn everyone() -> List<Text> {
  signed_in("admin").send(Server.people.list()).map(it => it.name).sorted()
}

test "nobody takes a colleague's name, but anyone can restyle their own" {
  play(() => {
    service = open_service()
    office = service.coordinator
    office.send(Server.people.set_disabled(id_of(office, "pia"), true))
    expect inviting("Ann", "ann") == ""
    for name in ["Dai", " DAI ", "Dai\u{200b}", "Pia", "Ann"] {
      expect renaming(service.omar, name) == taken
    }

    expect everyone() == ["Ann", "Coordinator", "dai", "omar", "pia"]
    for name in ["OMAR", "Dai K"] {
      expect renaming(service.omar, name) == ""
      expect service.omar.send(Server.account.me()).name == name
    }

    expect renaming(service.driver, "Omar") == ""
  })
}

test "an invitation needs a free name, and holds it until it's withdrawn" {
  play(() => {
    _ = invited("dai", :driver)
    (office, since) = (signed_in("admin"), checkpoint())
    expect inviting("Dai", "other") == taken
    wait(1m)
    expect everyone() == ["Coordinator", "dai"] and since.outgoing_calls("MAIL").is_empty()

    for _ in 0..2 {
      expect inviting("Ann Lee", "ann") == ""
      wait(1m)
    }

    expect since.outgoing_calls("MAIL").size == 2
    expect inviting("Ann  Lee", "other") == taken
    office.send(Server.people.withdraw(id_of(office, "ann")))
    expect inviting("Ann  Lee", "other") == ""
    expect everyone() == ["Ann  Lee", "Coordinator", "dai"]
  })
}

test "sending an invitation again under a colleague's name leaves the first one working" {
  play(() => {
    since = checkpoint()
    expect inviting("Ann", "ann") == ""
    code = mailed_code("ann", since)
    expect inviting("coordinator", "ann") == taken
    anonymous().send(Server.reset.set_password(code, "a-password"))
    expect signed_in("ann").send(Server.account.me()).name == "Ann"
  })
}

test "both forms say beside the field that a name is taken" {
  play(() => {
    _ = invited("dai", :driver)
    (address, field, button) =
      each(("/account", "Your name", "Change name"), ("/people", "Their name", "Invite"))
    tab = signed_in("admin").open_tab(address)
    tab.type(field, "Dai")
    if address == "/people" { tab.type("Their email", "other@example.com") }
    tab.click(button)
    expect tab.texts(css("div:has(> label) + .field-error, label + .field-error")) == [taken]
    expect tab.is_focused(field) and tab.value(field) == "Dai"
  })
}

test "of several people who want a name at once, one gets it" {
  play(() => {
    service = open_service()
    told = simulate(only: [], () => tasks.map_index(3, i => match i {
      0 => renaming(service.pia, "Sam")
      1 => renaming(service.omar, "SAM")
      else => refusal(service.coordinator, Server.people.invite("sam", "sam@example.com", :depot))
    }))

    expect told.sorted() == ["", taken, taken]
    expect everyone().count(name => name.lower_ascii() == "sam") == 1
  })
}

test "a coordinator who is added at startup gets a free name" {
  play(() => {
    expect inviting("coordinator  3", "ann") == ""
    for login in ["second", "third"] { start(["ADMIN_EMAIL={login}@example.com"]) }
    expect signed_in("second").send(Server.account.me()).name == "Coordinator 2"
    expect signed_in("third").send(Server.account.me()).name == "Coordinator 4"
  })
}
