import test_tabs { css }
import server/scenarios { TestClient, anonymous, becomes_true, checkpoint }
import ./account { mailed_code, signed_in }
import ./main { play }
import ./orders
import ./reset
import ./roles { Role }
import ./two_stands { open_both_stocked }

// Returns someone whom the manager has invited, and their account's id.
pub fn invited(name: Str, role: Role = :member) -> (TestClient, Text) {
  (admin, since) = (signed_in("admin"), checkpoint())
  admin.send(Server.people.invite(name, "{name}@example.com", role))
  anonymous().send(Server.reset.set_password(mailed_code(name, since), "a-password"))
  (signed_in(name), id_of(admin, name))
}

pub fn worker_at(stand_id: Str, name: Str) -> TestClient {
  (worker, id) = invited(name)
  signed_in("admin").send(Server.people.post(id, stand_id))
  worker
}

pub fn listing_of(staff: TestClient, name: Str) -> Person {
  everyone = staff.send(Server.people.list(Query { search: "{name}@" })).rows
  everyone.first_where(it => it.email == "{name}@example.com") else panic("not listed")
}

pub fn id_of(staff: TestClient, name: Str) -> Text { listing_of(staff, name).id }

test "a manager invites another, demotes them, and disables them" with scenarios, test_tabs {
  play(() => {
    (office, since) = (signed_in("admin").open_tab("/manage/people"), checkpoint())
    office.click("Invite someone")
    office.type("Their name", "ann")
    office.type("Their email", "ann@example.com")
    office.type("Their role", "manager")
    office.click("Invite")
    anonymous().send(Server.reset.set_password(mailed_code("ann", since), "a-password"))

    ann = signed_in("ann")
    expect ann.send(Server.people.list(Query {})).total == 2
    office.click("Change ann@example.com")
    office.click("Remove as manager")
    expect ann.send(Server.people.list(Query {})) fails e and e.kind is :forbidden
    office.click("Change ann@example.com")
    office.click("Disable account")
    expect ann.send(Server.people.list(Query {})) fails e and e.kind is :signed_out
  })
}

test "a member can't invite anyone, give a role or disable an account" with scenarios {
  play(() => {
    ((ann, ann_id), (_, bo_id)) = (invited("ann"), invited("bo"))
    inviting = Server.people.invite("cy", "cy@example.com", :member)
    expect ann.send(inviting) fails e and e.kind is :forbidden
    expect ann.send(Server.people.set_role(ann_id, :manager)) fails e and e.kind is :forbidden
    expect ann.send(Server.people.set_disabled(bo_id, true)) fails e and e.kind is :forbidden
  })
}

test "a manager can disable another, even the first, but not themselves" with scenarios {
  play(() => {
    ((ann, ann_id), first) = (invited("ann", :manager), signed_in("admin"))
    ann.send(Server.people.set_disabled(id_of(ann, "admin"), true))
    expect first.send(Server.people.list(Query {})) fails e and e.kind is :signed_out
    expect ann.send(Server.people.set_disabled(ann_id, true)) fails e and e.kind is :forbidden
  })
}

test "a manager posts people to stands, and the list has the crew before the fans"
    with scenarios, test_tabs {
  play(() => {
    manager = signed_in("admin")
    (north, south) =
      (stands.add_stand(manager, "North", 101), stands.add_stand(manager, "South", 117))
    (_, _) = (account.joined("al"), account.joined("zoe"))
    tab = manager.open_tab("/manage/people")
    tab.click("Invite someone")
    tab.type("Their name", "wes")
    tab.type("Their email", "wes@example.com")
    tab.type("Their stand", south)
    tab.click("Invite")
    tab.click("Change zoe@example.com")
    tab.click("Post to North")
    expect tab.texts(css(".job")) == ["Manager", "Worker at North", "Worker at South", "Fan"]

    manager.send(Server.stands.remove(calls.Seen.of(manager.send(Server.stands.one(north)))))
    found = manager.send(Server.people.list(Query { search: "zoe" })).rows
    expect found.size == 1 and found[0].stand_id is none
    expect manager.send(Server.people.post(found[0].id, north)) fails e and e.kind is :not_found
  })
}

test "a disabled worker leaves their stand, and their order stays held" with scenarios {
  play(() => {
    venue = open_both_stocked()
    (manager, id) = (venue.manager, id_of(venue.manager, "eve"))
    _ = orders.order(venue.eve, 101, [(venue.large, 2)])
    manager.send(Server.people.set_disabled(id, true))
    expect listing_of(manager, "eve").stand_id is none and venue.free() == [5, 3, 18]
    expect manager.send(Server.people.post(id, venue.a)) fails e
      and e.message == "Enable their account first."

    manager.send(Server.people.set_disabled(id, false))
    expect listing_of(manager, "eve").job == "Fan" and venue.free() == [5, 3, 18]
  })
}

test "the list is sorted and searched as its address says, even after a reload"
    with scenarios, test_tabs {
  play(() => {
    for name in ["ann", "bo", "joanna"] { _ = account.joined(name) }
    tab = signed_in("admin").open_tab("/manage/people?sort=-name")
    names = css("tbody td:first-child")
    expect tab.texts(names) == ["Manager", "joanna", "bo", "ann"]
    tab.type("Search", "ann")
    expect becomes_true(5s, () => tab.texts(names) == ["joanna", "ann"])
    tab.reload()
    expect tab.texts(names) == ["joanna", "ann"]
  })
}
