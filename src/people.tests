import test_tabs { css, open_tab }
import server/scenarios { TestClient, anonymous, checkpoint, wait }
import ./caseload
import ./helpers { accepts, id_of, invite_as, invited, is_saved, mailed_code, race, signed_in }
import ./main { play }
import ./people
import ./reset
import ./roles { Role }
import ./woodland { Woodland }

test "an admin invites a caseworker, demotes them, and disables them" with scenarios, test_tabs {
  play(() => {
    (office, since) = (signed_in("admin").open_tab("/account"), checkpoint())
    office.click("People")
    office.type("Their name", "ann")
    office.type("Their email", "ann@example.com")
    office.type("Their role", "caseworker")
    office.click("Invite")
    anonymous().send(Server.reset.set_password(mailed_code("ann", since), "a-password"))

    ann = signed_in("ann")
    expect ann.send(Server.people.list()).size == 2
    office.click("Make ann@example.com caregiver")
    expect ann.send(Server.people.list()) fails e and e.kind is :forbidden
    office.click("Disable ann@example.com")
    expect ann.send(Server.people.list()) fails e and e.kind is :signed_out
  })
}

test "a caseworker can invite a caregiver, who can invite nobody" with scenarios {
  play(() => {
    ((ann, _), since) = (invited("ann", :caseworker), checkpoint())
    ann.send(Server.people.invite("bo", "bo@example.com", :caregiver))
    anonymous().send(Server.reset.set_password(mailed_code("bo", since), "a-password"))
    inviting = Server.people.invite("cy", "cy@example.com", :caregiver)
    expect signed_in("bo").send(inviting) fails e and e.kind is :forbidden
    expect ann.send(Server.people.invite("cy", "cy@example.com", :admin)) fails e
      and e.kind is :forbidden
  })
}

test "staff can't give a role, or change their equals or an admin" with scenarios {
  play(() => {
    ((ann, _), _) = (invited("ann", :caseworker), invited("bo", :caseworker))
    inviting = Server.people.invite("cy", "cy@example.com", :caseworker)
    expect ann.send(inviting) fails e and e.kind is :forbidden
    for person in ann.send(Server.people.list()) {
      expect ann.send(Server.people.set_disabled(person.id, true)) fails e and e.kind is :forbidden
    }
  })
}

test "an admin can disable another, even the first, but not themselves" with scenarios {
  play(() => {
    ((ann, ann_id), first) = (invited("ann", :admin), signed_in("admin"))
    expect ann.send(Server.people.set_disabled(id_of(ann, "Admin"), true)).is_empty()
    expect first.send(Server.people.list()) fails e and e.kind is :signed_out
    expect ann.send(Server.people.set_disabled(ann_id, true)) fails e and e.kind is :forbidden
  })
}

// ## Locking someone out

test "a caseworker can disable a caregiver, and only an admin lets them back in"
    with scenarios, test_tabs {
  play(() => {
    (family, (dee, _)) = (Woodland(), invited("Dee", :caseworker))
    tab = dee.open_tab("/people")
    tab.click("Disable ann@example.com")
    expect dee.send(Server.people.set_disabled(family.id_of("Ann"), false)) fails e
      and e.kind is :forbidden
    expect anonymous().send(Server.account.sign_in("ann@example.com", "a-password")) fails _
    expect tab.texts(css(".list small"))
      == ["admin", "caregiver, disabled", "caregiver", "caseworker", "caseworker"]
    expect tab.texts(css(".list button")) == ["Disable"]
      and tab.is_visible("Disable bo@example.com")

    office = signed_in("admin").open_tab("/people")
    office.click("Enable ann@example.com")
    expect not office.has_text(css(".list"), "disabled")
    expect signed_in("Ann").send(Server.caseload.list()).map(card => card.name) == ["Woodland"]
  })
}

test "a caseworker can't free a disabled invitee's address, to invite them again" with scenarios {
  play(() => {
    ((dee, _), admin) = (invited("Dee", :caseworker), signed_in("admin"))
    inviting = Server.people.invite("Ann", "ann@example.com", :caregiver)
    dee.send(inviting)
    id = id_of(dee, "Ann")
    _ = admin.send(Server.people.set_disabled(id, true))
    expect dee.send(Server.people.withdraw(id)) fails e and e.kind is :forbidden
    expect dee.send(inviting) fails e and e.code == "taken"

    admin.send(Server.people.withdraw(id))
    dee.send(inviting)
  })
}

// ## An invitation's sender

fn names_listed() -> Text {
  signed_in("admin").send(Server.people.list()).map(person => person.name).join(" ")
}

test "disabling someone withdraws their open invitations, for good" with scenarios, test_tabs {
  play(() => {
    ((eve, _), (cass, _)) = (invited("Eve", :admin), invited("Cass", :caseworker))
    x_code = invite_as(eve, "x", :admin)
    expect accepts(invite_as(eve, "y", :caregiver))
    z_code = invite_as(cass, "z", :caregiver)
    expect eve.send(Server.people.set_role(id_of(eve, "z"), :admin)).is_empty()

    office = signed_in("admin").open_tab("/people")
    office.click("Disable eve@example.com")
    expect not accepts(x_code) and not accepts(z_code)
    expect office.is_visible("Withdrew Eve's invitations to x@example.com and z@example.com.")
    expect names_listed() == "Admin Eve Cass y"

    office.click("Enable eve@example.com")
    expect not accepts(x_code) and not accepts(z_code)
    expect names_listed() == "Admin Eve Cass y"
    expect signed_in("y").send(Server.account.my_name()) == "y"
  })
}

test "a demotion withdraws just the invitations that they could no longer send"
    with scenarios, test_tabs {
  play(() => {
    ((eve, _), (cass, _)) = (invited("Eve", :admin), invited("Cass", :caseworker))
    (p_code, q_code) = (invite_as(eve, "p", :caseworker), invite_as(eve, "q", :caregiver))
    _ = invite_as(eve, "r", :caregiver)
    r_code = invite_as(cass, "r", :caregiver)

    office = signed_in("admin").open_tab("/people")
    office.click("Make eve@example.com caseworker")
    expect names_listed() == "Admin Eve Cass q r"
    expect office.is_visible("Withdrew Eve's invitation to p@example.com.")
    office.click("Make eve@example.com caregiver")
    expect names_listed() == "Admin Eve Cass r"
    expect office.is_visible("Withdrew Eve's invitation to q@example.com.")

    office.click("Make eve@example.com admin")
    expect not accepts(p_code) and not accepts(q_code) and accepts(r_code)
    expect signed_in("r").send(Server.account.my_name()) == "r"
  })
}

test "a disabled invitation outlasts its sender, and holds its address until an admin acts"
    with scenarios, test_tabs {
  play(() => {
    ((dee, dee_id), (cass, _)) = (invited("Dee", :caseworker), invited("Cass", :caseworker))
    (old_code, _) = (invite_as(dee, "Xan", :caregiver), invite_as(dee, "Yul", :caregiver))
    admin = signed_in("admin")
    office = admin.open_tab("/people")
    office.click("Disable xan@example.com")
    office.click(each("Disable dee@example.com", "Make dee@example.com caregiver"))
    expect office.is_visible("Withdrew Dee's invitation to yul@example.com.")
    expect names_listed() == "Admin Dee Cass Xan"
    expect office.texts(css(".list small"))[3] == "caregiver, invited, disabled"

    expect accepts(invite_as(cass, "Yul", :caregiver))
    expect cass.send(Server.people.invite("Xan", "xan@example.com", :caregiver)) fails e
      and e.code == "taken"
    expect not accepts(old_code)

    office.click(each("Enable xan@example.com", "Delete xan@example.com"))
    expect not accepts(old_code)
    if each(true, false) {
      _ = admin.send(Server.people.set_disabled(dee_id, false))
      _ = admin.send(Server.people.set_role(dee_id, :caseworker))
      expect not accepts(old_code)
    }

    new_code = invite_as(cass, "Xan", :caregiver)
    expect not accepts(old_code) and accepts(new_code)
    expect signed_in("Xan").send(Server.account.my_name()) == "Xan"
  })
}

test "an invitation that's enabled without its sender opens nothing until it's sent again"
    with scenarios {
  play(() => {
    ((eve, eve_id), (cass, _)) = (invited("Eve", :admin), invited("Cass", :caseworker))
    (_, admin) = (invite_as(eve, "x", :admin), signed_in("admin"))
    _ = admin.send(Server.people.set_disabled(id_of(admin, "x"), true))
    _ = admin.send(Server.people.set_role(eve_id, :caregiver))
    _ = admin.send(Server.people.set_disabled(id_of(admin, "x"), false))

    wait(1h)
    since = checkpoint()
    anonymous().send(Server.reset.send_link("x@example.com"))
    wait(1m)
    expect since.outgoing_calls("MAIL x@example.com").is_empty()

    // Cass couldn't withdraw an admin's invitation, which mustn't stop her from disabling Eve.
    expect cass.send(Server.people.set_disabled(eve_id, true)).is_empty()
    expect accepts(invite_as(admin, "x", :admin))
  })
}

test "giving an invitation the role that it has doesn't make it yours" with scenarios {
  play(() => {
    ((eve, eve_id), admin) = (invited("Eve", :admin), signed_in("admin"))
    _ = invite_as(eve, "x", :caseworker)
    role = each(Role.caseworker, Role.caregiver)
    _ = admin.send(Server.people.set_role(id_of(admin, "x"), role))
    expect admin.send(Server.people.set_disabled(eve_id, true))
      == (if role is :caseworker { ["x@example.com"] } else { [] })
  })
}

test "an admin whose reply is lost is still told what was withdrawn" with scenarios, test_tabs {
  play(() => {
    _ = invite_as(invited("Cass", :caseworker).0, "x", :caregiver)
    office = signed_in("admin").open_tab("/people")
    office.set_network(:lost_reply(1))
    office.click("Disable cass@example.com")
    wait(1m)
    expect office.is_visible("Withdrew Cass's invitation to x@example.com.")
  })
}

test "an invitation that's accepted as its sender is disabled is either in or withdrawn"
    with scenarios {
  play(() => {
    ((eve, eve_id), admin) = (invited("Eve", :admin), signed_in("admin"))
    code = invite_as(eve, "x", :admin)
    [disabled, accepted] = race([
      admin.new_call(Server.people.set_disabled(eve_id, true)),
      anonymous().new_call(Server.reset.set_password(code, "a-password")),
    ]) else panic("there are two")

    expect is_saved(disabled)
    if is_saved(accepted) {
      expect names_listed() == "Admin Eve x" and not disabled.contains("x@example.com")
    } else {
      expect names_listed() == "Admin Eve" and disabled.contains("x@example.com")
      expect accepted.contains("bad-link")
    }
  })
}

test "an invitation that's sent as its sender is disabled or demoted never stays" with scenarios {
  play(() => {
    ((eve, eve_id), admin) = (invited("Eve", :admin), signed_in("admin"))
    change =
      each(Server.people.set_disabled(eve_id, true), Server.people.set_role(eve_id, :caseworker))
    [changed, sent] = race([
      admin.new_call(change),
      eve.new_call(Server.people.invite("x", "x@example.com", :admin)),
    ]) else panic("there are two")

    expect is_saved(changed) and sent.status() < 500
    expect names_listed() == "Admin Eve" and changed.contains("x@example.com") == is_saved(sent)
  })
}
