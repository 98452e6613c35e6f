import tasks
import test_tabs { css }
import server/scenarios { TestClient, anonymous, checkpoint, start, wait }
import ./account
import ./account { email_of, mailed_code, signed_in }
import ./main { play }
import ./people
import ./reset
import ./roles { Role }

// Returns someone whom the admin has invited, and their account's id.
pub fn invited(name: Str, role: Role = :operator, signs_as: Str? = none) -> (TestClient, Text) {
  (admin, since) = (signed_in("admin"), checkpoint())
  admin.send(Server.people.invite(signs_as else name, email_of(name), role))
  anonymous().send(Server.reset.set_password(mailed_code(name, since), "a-password"))
  (signed_in(name), id_of(admin, name))
}

fn id_of(staff: TestClient, name: Str) -> Text {
  everyone = staff.send(Server.people.list())
  copy (everyone.first_where(it => it.email == email_of(name)) else panic("not listed")).id
}

test "an admin invites someone as a supervisor, demotes them, and disables them"
    with scenarios, test_tabs {
  play(() => {
    (office, since) = (signed_in("admin").open_tab("/account"), checkpoint())
    office.click("People")
    office.click("Invite someone")
    office.type("Their name", "ann")
    office.type("Their email", "ann@example.com")
    office.type("Their role", "supervisor")
    office.click("Invite")
    expect office.texts(css(".people strong, .people .badge"))
      == ["Ada", "admin", "ann", "supervisor", "invited"]
    anonymous().send(Server.reset.set_password(mailed_code("ann", since), "a-password"))

    ann = signed_in("ann")
    expect ann.send(Server.people.list()).size == 2
    office.click("Make ann@example.com operator")
    expect ann.send(Server.people.list()) fails e and e.kind is :forbidden
    office.click("Disable ann@example.com")
    expect ann.send(Server.people.list()) fails e and e.kind is :signed_out
  })
}

test "a supervisor can't give a role, or change their equals or an admin" with scenarios {
  play(() => {
    ((ann, _), _) = (invited("ann", :supervisor), invited("bo", :supervisor))
    inviting = Server.people.invite("cy", "cy@example.com", :supervisor)
    expect ann.send(inviting) fails e and e.kind is :forbidden
    for person in ann.send(Server.people.list()) {
      expect ann.send(Server.people.set_disabled(person.id, true)) fails e and e.kind is :forbidden
    }
  })
}

test "an admin can disable another, even the first, but not themselves" with scenarios {
  play(() => {
    ((ann, ann_id), first) = (invited("ann", :admin), signed_in("admin"))
    ann.send(Server.people.set_disabled(id_of(ann, "admin"), true))
    expect first.send(Server.people.list()) fails e and e.kind is :signed_out
    expect ann.send(Server.people.set_disabled(ann_id, true)) fails e and e.kind is :forbidden
  })
}

// Signatures carry the name, so this would let a supervisor change who seems to have signed.
test "inviting someone who has joined doesn't change their name or their role" with scenarios {
  play(() => {
    ((sam, _), _) = (invited("sam", :supervisor), invited("ann"))
    (admin, name) = (signed_in("admin"), each("ann", "sam", "admin"))
    before = admin.send(Server.people.list())
    expect sam.send(Server.people.invite("bo", email_of(name), :operator)) fails e
      and e.message == "That name or email address already has an account."
    expect admin.send(Server.people.list()) == before
  })
}

// ## Names

const name_is_taken = "Someone else has that name."

test "an invitation under someone else's name is refused at that field, and sends no mail"
    with scenarios, test_tabs {
  play(() => {
    ((sam, _), (_, bo_id)) = (invited("Sam", :supervisor), invited("Bo"))
    if each(false, true) { sam.send(Server.people.set_disabled(bo_id, true)) }
    (tab, before, since) = (sam.open_tab("/people"), sam.send(Server.people.list()), checkpoint())
    tab.click("Invite someone")
    tab.type("Their name", each("Bo", " bo "))
    tab.type("Their email", "other@example.com")
    tab.click("Invite")
    expect tab.is_visible(name_is_taken) and tab.attribute("Their name", "aria-invalid") == "true"
    wait(1m)
    expect sam.send(Server.people.list()) == before and since.outgoing_calls("MAIL").is_empty()
  })
}

fn answer_to_inviting(staff: TestClient, name: Str, address: Str) -> Text {
  staff.send(Server.people.invite(name, email_of(address), :operator)) catch e { return e.message }
  "It was sent."
}

test "an invitation holds its name until it's withdrawn, and can be sent again" with scenarios {
  play(() => {
    ((sam, _), _, since) = (invited("Sam", :supervisor), invited("Bo"), checkpoint())
    expect answer_to_inviting(sam, "Bo K", "bok") == "It was sent."
    (first_code, later) = (mailed_code("bok", since), checkpoint())
    expect answer_to_inviting(sam, "Bo K", "bok") == "It was sent."
    expect mailed_code("bok", later) != first_code

    expect answer_to_inviting(sam, "bo  k", "other") == name_is_taken
    sam.send(Server.people.withdraw(id_of(sam, "bok")))
    expect answer_to_inviting(sam, "bo  k", "other") == "It was sent."
  })
}

test "inviting an address again can't take a colleague's name, and leaves its link working"
    with scenarios {
  play(() => {
    ((sam, _), since) = (invited("Sam", :supervisor), checkpoint())
    expect answer_to_inviting(sam, "Cy", "cy") == "It was sent."
    code = mailed_code("cy", since)
    expect answer_to_inviting(sam, "SAM", "cy") == name_is_taken
    anonymous().send(Server.reset.set_password(code, "a-password"))
    expect signed_in("cy").send(Server.account.me()).name == "Cy"
  })
}

test "of two invitations under one name at once, one is taken" with scenarios {
  play(() => {
    staff = [signed_in("admin"), invited("Sam", :supervisor).0]
    simulate(only: [], () => {
      replies = tasks.map_index(2, i => {
        staff[i].post_call(Server.people.invite("Cy", email_of("cy{i}"), :operator))
      })

      expect replies.count(reply => reply.contains(name_is_taken)) == 1
      expect staff[0].send(Server.people.list()).count(it => it.name == "Cy") == 1
    })
  })
}

test "an admin who's added by the settings may share a name, which then can't be invited again"
    with scenarios {
  play(() => {
    (sam, _) = invited("Sam", :supervisor)
    expect answer_to_inviting(sam, "Cy", "cy") == "It was sent."
    start(["ADMIN_NAME=Cy", "ADMIN_EMAIL=chief@example.com"])
    me = signed_in("chief").send(Server.account.me())
    expect me.name == "Cy" and me.role is :admin
    expect answer_to_inviting(sam, "Cy", "cy") == name_is_taken
  })
}
