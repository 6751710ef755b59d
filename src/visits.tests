import test_tabs { browser_only, css }
import server/scenarios { becomes_true, kill, start, wait }
import ./helpers { is_saved, race }
import ./main { play }
import ./overview
import ./woodland { Woodland }

with scenarios

fn logged(family: Woodland) -> List<ListedVisit> { family.cass.send(Server.visits.list(family.id)) }

test "a visit needs two of the group's children, and a day that has come" {
  play(() => {
    family = Woodland()
    expect family.log("03-01", ["Fox"]) fails e and e.message == "Tick at least two children."
    expect family.log("03-01", ["Fox", "Otter", "Fox"]) fails e and e.message.contains("twice")
    expect family.log("03-01", ["Fox", "Maple"]) fails e
      and e.message.contains("isn't in this group")
    expect family.log("03-02", ["Fox", "Otter"]) fails e and e.message.contains("hasn't come yet")
    expect logged(family).is_empty()
  })
}

test "a day begins where the children live" {
  play(() => {
    family = Woodland()
    family.change_zone("Pacific/Honolulu")
    expect family.log("03-01", ["Fox", "Otter"]) fails e and e.message.contains("hasn't come yet")
    wait(1h)
    family.log("03-01", ["Fox", "Otter"])
  })
}

test "of three people who log the same visit at once, just one succeeds" {
  play(() => {
    family = Woodland()
    people = [copy family.ann, copy family.bo, copy family.cass]
    orders = [["Fox", "Otter"], ["Otter", "Fox"], ["Fox", "Otter"]]
    replies = race(List.filled_by(3, i => {
      people[i].new_call(Server.visits.log(family.id, family.visit("02-20", orders[i])))
    }))

    expect replies.count(is_saved) == 1
    expect replies.count(reply => reply.contains("already in the log")) == 2
    expect logged(family).size == 1
  })
}

test "a visit is saved once, whatever fails on the way, and outlasts a restart" {
  play(() => {
    family = Woodland()
    same_call = family.ann.with_header("idempotency-key", "first-visit")
    logging = Server.visits.log(family.id, family.visit("02-20", ["Fox", "Otter"]))
    _ = simulate(() => same_call.post_call(logging))
    same_call.send(logging)
    kill()
    start([])
    expect logged(family).map(visit => visit.children.join(" ")) == ["Fox Otter"]
  })
}

test "a caregiver can't change another's visit, and nobody removes one that has changed unseen" {
  play(() => {
    family = Woodland()
    family.log("02-20", ["Fox", "Otter"])
    seen = copy logged(family)[0]
    change = Edit.of(seen.details, family.visit("02-21", ["Fox", "Otter"]))
    correcting = Server.visits.correct(family.id, seen.id, change)
    removing = Server.visits.remove(family.id, Seen.of(seen))
    expect family.bo.send(correcting) fails e and e.kind is :forbidden
    expect family.bo.send(removing) fails e and e.kind is :forbidden

    _ = family.cass.send(correcting)
    expect logged(family)[0].logged_by == "Ann"
    expect family.ann.send(removing) fails e and e.code == "changed_elsewhere"
  })
}

test "a correction can't slip in a kept-apart pair, and their visit is then the caseworker's" {
  play(() => {
    family = Woodland()
    Woodland { id, ann, .. } = family
    family.keep_apart("Fox", "Hare")
    family.log("02-20", ["Fox", "Otter"])
    seen = copy logged(family)[0]
    change = Edit.of(seen.details, family.visit("02-20", ["Fox", "Otter", "Hare"]))
    expect ann.send(Server.visits.correct(id, seen.id, change)) fails e
      and e.message.contains("kept apart")
    _ = ann.send(Server.visits.correct(id, seen.id, change, confirms_contact: true))

    flagged = copy ann.send(Server.visits.list(id))[0]
    expect flagged.contacts == ["Fox and Hare"] and flagged.needs_review and not flagged.may_change
    expect ann.send(Server.visits.remove(id, Seen.of(flagged))) fails e and e.kind is :forbidden
    expect ann.send(Server.visits.mark_reviewed(id, Seen.of(flagged))) fails e
      and e.kind is :forbidden
  })
}

// ## Through the page

test "a caregiver logs a visit, corrects it and removes it, while another watches" with test_tabs {
  play(() => {
    family = Woodland()
    family.log("02-25", ["Wren", "Hare"])
    (bo, ann) = (
      family.bo.open_tab("/groups/{family.id}/visits"),
      family.ann.open_tab("/groups/{family.id}/visits"),
    )
    bo.click("Log a visit")
    expect bo.value("Day of the visit") == "2027-03-01"
    bo.type("Day of the visit", "2027-02-20")
    for name in ["Otter", "Fox"] { bo.click(name) }
    bo.type("Note", "Swimming")
    bo.set_network(:lost_reply(1))
    bo.click("Save visit")
    wait(45s)
    expect ann.texts(css(".visits b")) == ["Wren and Hare", "Fox and Otter"]
    expect ann.is_visible("Swimming") and ann.is_visible("Feb 20, 2027 · Logged by Bo")
    expect not ann.is_visible("Correct Feb 20, 2027")

    bo.click("Correct Feb 20, 2027")
    bo.click("Wren")
    bo.click("Save visit")
    expect bo.texts(css(".visits b")) == ["Wren and Hare", "Fox, Wren, and Otter"]

    bo.click("Remove Feb 20, 2027")
    bo.click("Remove visit")
    expect becomes_true(15s, () => ann.texts(css(".visits b")) == ["Wren and Hare"])
  })
}

test "a kept-apart pair's visit has to be confirmed, and the caseworker reviews it" with test_tabs {
  play(() => {
    family = Woodland()
    family.keep_apart("Fox", "Hare")
    ann = family.ann.open_tab("/groups/{family.id}/visits")
    ann.click("Log a visit")
    for name in ["Fox", "Hare"] { ann.click(name) }
    expect ann.is_visible("Fox and Hare must be kept apart.")
    ann.click("Save visit")
    expect logged(family).is_empty()
    ann.click("They did meet")
    ann.click("Save visit")
    expect ann.is_visible("Fox and Hare met, though kept apart")
    expect ann.count(css(".visits button")) == 0

    cass = family.cass.open_tab("/groups/{family.id}/visits")
    cass.click("Mark reviewed")
    expect cass.is_visible("Fox and Hare met, though kept apart (reviewed)")
    ann.reload()
    expect ann.is_visible("Fox and Hare met, though kept apart (reviewed)")
    expect ann.count(css(".visits button")) == 0
  })
}

test "the tick has to be given again when another kept-apart pair is added" with test_tabs {
  play(() => {
    family = Woodland()
    for name in ["Fox", "Wren"] { family.keep_apart(name, "Hare") }
    ann = family.ann.open_tab("/groups/{family.id}/visits")
    ann.click("Log a visit")
    for label in ["Fox", "Hare", "They did meet", "Wren"] { ann.click(label) }
    expect not ann.is_checked("They did meet")
    ann.click("Save visit")
    expect ann.has_text(css("form"), "If they did meet, confirm that.")
      and logged(family).is_empty()

    ann.click("They did meet")
    ann.click("Save visit")
    expect ann.texts(css(".visits .status"))
      == ["Fox and Hare met, though kept apart", "Wren and Hare met, though kept apart"]
    ann.click("Overview")
    expect ann.is_visible("1 flagged visit awaiting review")
  })
}

test "the tick goes with its pair, and a note has up to 500 characters" with test_tabs {
  play(() => {
    family = Woodland()
    family.keep_apart("Fox", "Hare")
    ann = family.ann.open_tab("/groups/{family.id}/visits")
    ann.click("Log a visit")
    for label in ["Fox", "Hare", "They did meet", "Hare", "Otter"] { ann.click(label) }
    expect not ann.is_visible("They did meet")
    ann.type("Note", "é".repeat(501))
    ann.click("Save visit")
    expect ann.is_visible("Keep the note to 500 characters.") and logged(family).is_empty()

    ann.type("Note", "é".repeat(500))
    ann.click("Save visit")
    [visit] = logged(family) else panic("there's one")
    expect visit.children == ["Fox", "Otter"] and visit.details.note == "é".repeat(500)
    expect visit.contacts.is_empty()
  })
}

test "a review outlasts a new note but not a new day, and a flag outlasts its order until then"
    with test_tabs {
  play(() => {
    family = Woodland()
    family.keep_apart("Fox", "Hare", since: "02-01")
    contact = family.visit("02-20", ["Fox", "Hare"])
    family.ann.send(Server.visits.log(family.id, contact, confirms_contact: true))
    cass = family.cass.open_tab("/groups/{family.id}/visits")
    flags = css(".visits .status")
    cass.click("Mark reviewed")
    cass.click("Correct Feb 20, 2027")
    cass.type("Note", "By chance")
    cass.click("Save visit")
    expect cass.is_visible("By chance")
    expect cass.texts(flags) == ["Fox and Hare met, though kept apart (reviewed)"]

    cass.click("Correct Feb 20, 2027")
    cass.type("Day of the visit", "2027-02-21")
    cass.click("They did meet")
    cass.click("Save visit")
    expect logged(family).map(visit => visit.needs_review) == [true]
    family.lift_order("Fox", "Hare", since: "03-01")
    cass.reload()
    expect cass.texts(flags) == ["Fox and Hare met, though kept apart"]

    cass.click("Correct Feb 21, 2027")
    cass.type("Day of the visit", "2027-02-22")
    expect not cass.is_visible("They did meet")
    cass.click("Save visit")
    expect cass.count(flags) == 0
    cass.click("Report")
    expect cass.texts(css(".meetings span")) == ["Feb 22, 2027 (while kept apart)"]
  })
}

const promise = "the visit will be flagged"

// Ann logs Fox and Hare's visit, and Cass then keeps them apart from before it.
fn with_order_after_visit() -> Woodland {
  family = Woodland()
  family.log("02-20", ["Fox", "Hare"])
  family.keep_apart("Fox", "Hare", since: "02-01")
  family
}

test "a correction promises a flag only while its day or children differ from what's saved"
    with test_tabs {
  play(() => {
    family = with_order_after_visit()
    ann = family.ann.open_tab("/groups/{family.id}/visits")
    ann.click("Correct Feb 20, 2027")
    expect not ann.is_visible("They did meet") and not ann.has_text(css("dialog"), promise)
    ann.type("Note", "Swimming")
    ann.click("Save visit")
    expect logged(family).map(it => (Text(it.details.note), it.contacts.size)) == [("Swimming", 0)]

    ann.click("Correct Feb 20, 2027")
    ann.type("Day of the visit", "2027-02-21")
    expect ann.is_visible("They did meet") and ann.has_text(css("dialog"), promise)
    ann.type("Day of the visit", "2027-02-20")
    expect not ann.is_visible("They did meet")
    ann.click("Wren")
    expect ann.is_visible("They did meet")
    ann.click("Wren")
    ann.type("Day of the visit", "2027-02-21")
    ann.click("They did meet")
    ann.click("Save visit")
    expect ann.is_visible("Fox and Hare met, though kept apart")
    expect family.cass.send(Server.overview.of_group(family.id)).visits_to_review == 1

    cass = family.cass.open_tab("/groups/{family.id}/visits")
    cass.click("Correct Feb 21, 2027")
    expect not cass.is_visible("They did meet")
    if each(true, false) {
      cass.click("Otter")
    } else {
      cass.type("Day of the visit", "2027-02-22")
    }

    expect cass.is_visible("They did meet")
  })
}

test "a tick for an order that has just been lifted isn't saved as if it had flagged the visit"
    with test_tabs {
  play(() => {
    family = with_order_after_visit()
    ann = family.ann.open_tab("/groups/{family.id}/visits")
    if each(true, false) {
      ann.click("Correct Feb 20, 2027")
    } else {
      ann.click("Log a visit")
      for name in ["Fox", "Hare"] { ann.click(name) }
    }

    ann.type("Day of the visit", "2027-02-21")
    ann.click("They did meet")
    ann.set_network(:late_request(5s))
    ann.click("Save visit")
    family.lift_order("Fox", "Hare", since: "03-01")
    ann.set_network(:ok)
    wait(1m)
    expect logged(family).map(it => Int(it.details.date.day)) == [20]
    expect ann.has_text(css(".form-error"), "wouldn't be flagged")

    expect not ann.is_visible("They did meet")
    ann.click("Save visit")
    expect logged(family)[0].details.date.day == 21 and logged(family)[0].contacts.is_empty()
  })
}

test "a long log goes on to a second page" with test_tabs {
  play(() => {
    family = Woodland()
    for number in 1..=22 { family.log("02-{number.zero_pad(2)}", ["Fox", "Otter"]) }
    tab = family.ann.open_tab("/groups/{family.id}/visits?page=2")
    expect tab.texts(css(".visits small"))
      == ["Feb 2, 2027 · Logged by Ann", "Feb 1, 2027 · Logged by Ann"]
  })
}

test "an earlier visit can be logged with a child who has since left" with test_tabs {
  play(() => {
    family = Woodland()
    family.move("Wren", none, "02-15")
    tab = family.bo.open_tab("/groups/{family.id}/visits")
    tab.click("Log a visit")
    expect tab.texts(css(".ticks label > span:last-child"))
      == ["Fox", "Wren (left)", "Otter", "Hare"]
    tab.type("Day of the visit", "2027-02-10")
    for name in ["Wren", "Otter"] { tab.click(name) }
    tab.click("Save visit")
    expect tab.texts(css(".visits b")) == ["Wren and Otter"]
  })
}

test "that visit can be confirmed if the child who left was kept apart" with test_tabs {
  play(() => {
    family = Woodland()
    family.keep_apart("Fox", "Hare")
    family.move("Hare", none, "02-15")
    tab = family.ann.open_tab("/groups/{family.id}/visits")
    tab.click("Log a visit")
    tab.type("Day of the visit", "2027-02-10")
    for name in ["Fox", "Hare"] { tab.click(name) }
    expect tab.is_visible("Fox and Hare must be kept apart.")
    tab.click("They did meet")
    tab.click("Save visit")
    expect tab.is_visible("Fox and Hare met, though kept apart")
  })
}

// The form has to follow the server, whoever has left and whoever is kept apart.
test "the form saves any visit that the server would, and asks only what it must" with test_tabs {
  play(() => {
    family = Woodland()
    apart = each("Otter", "Hare")
    family.keep_apart(apart, "Fox")
    leavers: List<Text> = each([], ["Fox"], ["Hare"], ["Fox", "Hare"], ["Wren", "Otter", "Hare"])
    for name in leavers { family.move(name, none, "02-15") }

    tab = family.cass.open_tab("/groups/{family.id}/visits")
    tab.click("Log a visit")
    tab.type("Day of the visit", "2027-02-10")
    for name in ["Fox", "Wren", "Hare"] { tab.click(name) }
    expect tab.is_visible("They did meet") == (apart == "Hare")
    if apart == "Hare" { tab.click("They did meet") }
    tab.click("Save visit")
    expect logged(family).map(visit => visit.needs_review) == [apart == "Hare"]
  })
}

type Entry = day(is_later: Bool) | fox | wren | hare | note
type Entries = List<Entry> where it.size <= 6

test "whatever is entered in a correction, it's flagged just if the form said that it would be" (
  entries: Entries,
) with test_tabs {
  set_time_limit(5m)
  play(() => {
    family = with_order_after_visit()
    tab = family.ann.open_tab("/groups/{family.id}/visits")
    tab.click("Correct Feb 20, 2027")
    for entry in entries {
      match entry {
        :day(is_later) => tab.type("Day of the visit", "2027-02-{20 + Int(is_later)}")
        :fox => tab.click("Fox")
        :wren => tab.click("Wren")
        :hare => tab.click("Hare")
        :note => tab.type("Note", "Swimming")
      }
    }

    is_promised = tab.has_text(css("dialog"), promise)
    has_two = ["Fox", "Wren", "Hare"].count(name => tab.is_checked(name)) >= 2
    if is_promised { tab.click("They did meet") }
    tab.click("Save visit")
    expect tab.is_visible("Save visit") == not has_two
    expect logged(family).map(visit => visit.needs_review) == [is_promised]
  })
}

test "no name in the ticks is broken on a phone" with test_tabs {
  browser_only()
  play(() => {
    family = woodland.of_children(["Fox", "Hedgehog", "Hare", "Hippopotamus", "Woodpecker"])
    tab = family.ann.open_tab("/groups/{family.id}")
    tab.resize(each(320, 390, 430), 800)
    tab.click("Log a visit")
    heights = tab.bounding_boxes(css(".ticks label > :last-child")).map(box => box.height)
    expect heights == List.filled(5, heights[0])
    expect not tab.overflows_horizontally(css("dialog"))
  })
}
