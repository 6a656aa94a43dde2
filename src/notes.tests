import test_tabs { css }
import server/scenarios { becomes_true }
import ./main { play }
import ./support/accounts { id_of, invited, signed_in }
import ./support/class { with_dragon }

with scenarios

test "a tutor's note appears for that child alone, until it's cleared" with test_tabs {
  play(() => {
    (ann, bo) = (with_dragon("ann", "Pip").open_tab("/"), with_dragon("bo", "Zog").open_tab("/"))
    tutor = signed_in("admin").open_tab("/class")
    tutor.click("ann and Pip")
    tutor.type("A note for ann", "Look at the ones.")
    tutor.click("Save note")
    expect becomes_true(15s, () => ann.is_visible("Your tutor says: Look at the ones."))
    bo.reload()
    expect bo.count(css(".note")) == 0

    tutor.type("A note for ann", "")
    tutor.click("Save note")
    expect becomes_true(15s, () => ann.count(css(".note")) == 0)
  })
}

test "a note can't be written by a child, over another tutor's, or for nobody" {
  play(() => {
    (ann, mo, admin) = (with_dragon("ann", "Pip"), invited("mo", :tutor), signed_in("admin"))
    (ann_id, note) = (id_of(admin, "ann"), Edit<NoteText>.of("", "Well done!"))
    expect ann.send(Server.notes.write(ann_id, note)) fails e and e.kind is :forbidden
    _ = mo.send(Server.notes.write(ann_id, Edit.of("", "Try a borrow.")))
    expect admin.send(Server.notes.write(ann_id, note)) fails e and e.code == "changed_elsewhere"
    expect admin.send(Server.notes.write("nobody", note)) fails e and e.kind is :not_found
    expect invited("bo").send(Server.notes.for_child(ann_id)) fails e and e.kind is :forbidden
    expect ann.send(Server.notes.mine()) == "Try a borrow."
    expect admin.send(Server.notes.for_child(ann_id)) == "Try a borrow."
  })
}

test "a note holds 300 characters, however many bytes they take" {
  expect NoteText.of("é".repeat(300)) is not none and NoteText.of("e".repeat(301)) is none
}
