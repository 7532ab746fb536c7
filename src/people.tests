import test_tabs { css, open_tab }
import server/scenarios { TestClient, anonymous, checkpoint }
import ./account { mailed_code, sign_in_by_form, signed_in }
import ./lab { lines_for, open_lab, taking }
import ./main { play }
import ./people
import ./reset
import ./roles { Role }
import ./shelf

// Returns someone whom the admin has invited, and their account's id.
pub fn invited(name: Str, role: Role = :chemist) -> (TestClient, Text) {
  invited_as(name, name, role)
}

// The same, for someone whose address goes by `name`, but who's shown as `full_name`.
pub fn invited_as(full_name: Str, name: Str, role: Role) -> (TestClient, Text) {
  (admin, since) = (signed_in("admin"), checkpoint())
  admin.send(Server.people.invite(full_name, "{name.lower_ascii()}@example.com", role))
  anonymous().send(Server.reset.set_password(mailed_code(name, since), "a-password"))
  (signed_in(name), id_of(admin, name.lower_ascii()))
}

pub fn id_of(staff: TestClient, name: Str) -> Text {
  everyone = staff.send(Server.people.list())
  copy (everyone.first_where(it => it.email == "{name}@example.com") else panic("not listed")).id
}

test "an admin invites someone as a steward, demotes them, and disables them"
    with scenarios, test_tabs {
  play(() => {
    (office, since) = (signed_in("admin").open_tab("/account"), checkpoint())
    office.click("People")
    office.type("Their name", "ann")
    office.type("Their email", "ann@example.com")
    office.type("Their role", "steward")
    office.click("Invite")
    anonymous().send(Server.reset.set_password(mailed_code("ann", since), "a-password"))

    ann = signed_in("ann")
    expect ann.send(Server.people.list()).size == 2
    office.click("Make ann@example.com chemist")
    expect ann.send(Server.people.list()) fails e and e.kind is :forbidden
    office.click("Disable ann@example.com")
    expect ann.send(Server.people.list()) fails e and e.kind is :signed_out
  })
}

test "a steward deletes an invitation, which ends its link" with scenarios, test_tabs {
  play(() => {
    (office, since) = (open_lab().sam.open_tab("/people"), checkpoint())
    office.type("Their name", "Cy")
    office.type("Their email", "cy@example.com")
    office.click("Invite")
    code = mailed_code("cy", since)
    expect office.screen().contains("Cy chemist invited")

    office.click("Delete cy@example.com")
    expect not office.screen().contains("Cy") and not office.screen().contains("cy@example.com")
    expect anonymous().send(Server.reset.set_password(code, "a-password")) fails e
      and e.message == "This link has been used or has expired."
  })
}

test "a disabled chemist's line keeps their name, and is theirs to undo once they're enabled"
    with scenarios, test_tabs {
  play(() => {
    lab = open_lab()
    lab.ann.send(taking(40))
    (office, anns) = (lab.sam.open_tab("/people"), open_tab("/log", browser: "Ann's phone"))
    office.click("Disable ann@example.com")
    sign_in_by_form(anns, "ann", "a-password")
    expect anns.is_visible("That account has been disabled.")
    expect lines_for(lab.bo)[0].person == "Ann"

    office.click("Enable ann@example.com")
    sign_in_by_form(anns, "ann", "a-password")
    anns.click("Undo 40 mg of TPBi")
    anns.click("Undo it")
    expect lab.bo.send(Server.shelf.material(lab.tpbi)).free == 350
  })
}

test "a steward can't give a role, or change their equals or an admin" with scenarios {
  play(() => {
    ((ann, _), _) = (invited("ann", :steward), invited("bo", :steward))
    inviting = Server.people.invite("cy", "cy@example.com", :steward)
    expect ann.send(inviting) fails e and e.kind is :forbidden
    for person in ann.send(Server.people.list()) {
      expect ann.send(Server.people.set_disabled(person.id, true)) fails e and e.kind is :forbidden
    }
  })
}

test "an admin can disable another, even the first, but not themselves" with scenarios {
  play(() => {
    ((ann, ann_id), first) = (invited("ann", :admin), signed_in("admin"))
    ann.send(Server.people.set_disabled(id_of(ann, "admin"), true))
    expect first.send(Server.people.list()) fails e and e.kind is :signed_out
    expect ann.send(Server.people.set_disabled(ann_id, true)) fails e and e.kind is :forbidden
  })
}
