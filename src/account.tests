import tasks
import test_tabs { BrowserTab, open_tab }
import server/scenarios { anonymous, checkpoint }
import ./helpers/tabs { sign_in_by_form }
import ./helpers/users { invited, joined, mailed_code, post_join, rename_to, signed_in }
import ./main { play }
import ./people

fn join_by_form(tab: BrowserTab, name: Str) {
  tab.click("Create an account")
  tab.type("Email", "{name}@example.com")
  tab.type("Name", name)
  tab.type("Password", "a-password")
  since = checkpoint()
  tab.click("Join")
  tab.type("Code", mailed_code(name, since))
  tab.click("Join")
}

test "signing in takes the right password, which its owner can change" with scenarios, test_tabs {
  play(() => {
    (_, tab) = (joined("ann"), open_tab("/account"))
    sign_in_by_form(tab, "ann", "a-wrong-one")
    expect tab.is_visible("Those details don't match an account.")
    sign_in_by_form(tab, "ann", "a-password")
    tab.type("Current password", "a-password")
    tab.type("New password", "another-password")
    tab.click("Change password")
    expect tab.is_visible("Your password has been changed.")
  })
}

test "a visitor joins from the header as a reader, and signs out again" with scenarios, test_tabs {
  play(() => {
    tab = open_tab("/")
    tab.click("Sign in")
    join_by_form(tab, "ann")
    tab.click("Your account")
    expect tab.is_visible("ann · Reader") and not tab.is_visible("People")
    tab.click("Sign out")
    expect tab.is_visible("Sign in")
  })
}

test "the first city archaeologist gives their own name" with scenarios, test_tabs {
  play(() => {
    tab = signed_in("admin").open_tab("/account")
    tab.type("Your name", "Kathleen Kenyon")
    tab.click("Change name")
    expect tab.is_visible("Kathleen Kenyon · City archaeologist")
  })
}

test "a name is refused just if both who asks for it and who has it are on the team"
    with scenarios {
  play(() => {
    (asker, holder) = (each(Role.all), each(Role.all))
    (ann, (bo, bo_id)) = (invited("ann", asker).0, invited("bo", holder))
    rename_to(bo, "Élise Roy ")
    if each(false, true) {
      signed_in("admin").send(Server.people.set_disabled(bo_id, true))
    }

    for name in ["Élise Roy", " élise roy", "ÉLISE ROY\u{a0}"] {
      if asker == :reader or holder == :reader {
        rename_to(ann, name)
      } else {
        expect rename_to(ann, name) fails e and e.kind is :invalid
        expect ann.send(Server.account.my_name()) == "ann"
      }
    }

    rename_to(ann, "Elise Roy")
  })
}

test "one's own name can be kept or respelled, but not one that's waiting for an invited colleague"
    with scenarios {
  play(() => {
    (ann, admin) = (invited("ann", :excavator).0, signed_in("admin"))
    rename_to(ann, "Ann")
    admin.send(Server.people.invite("Ann", "another@example.com", :excavator))
    rename_to(ann, "Ann")
    rename_to(ann, "Ann Smith")
    expect rename_to(ann, "Ann") fails e and e.kind is :invalid
  })
}

test "a city archaeologist can't take a colleague's name by inviting themselves" with scenarios {
  play(() => {
    (_, admin) = (invited("ann", :excavator), signed_in("admin"))
    expect admin.send(Server.people.invite("ann", "admin@example.com", :archaeologist)) fails _
    expect admin.send(Server.account.my_name()) == "City archaeologist"
  })
}

test "of two excavators who take one name at once, only one gets it" with scenarios {
  play(() => {
    names: List<Text> = ["ann", "bo"]
    both = names.map(name => invited(name, :excavator).0)
    simulate(only: [], () => {
      replies = tasks.map_index(
        2,
        i => both[i].post_call(Server.account.rename(Edit.of(names[i], "Trench A"))),
      )
      expect replies.map(reply => reply.status()).sorted() == [200, 400]
    })
  })
}

test "nobody joins without the code that was mailed to their address" with scenarios {
  play(() => {
    since = checkpoint()
    _ = post_join("ann", none)
    expect post_join("bo", mailed_code("ann", since)).contains("That code is wrong")
    expect anonymous().send(Server.account.sign_in("bo@example.com", "a-password")) fails _
  })
}
