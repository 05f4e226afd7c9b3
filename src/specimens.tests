import calls { Edit }
import tasks
import test_tabs { css }
import server/scenarios { anonymous }
import ./lab { Lab, in_lab, restart }

with scenarios, test_tabs

fn names_in(lab: Lab) -> List<Text> {
  lab.rana.send(Server.specimens.names()).map(it => copy it.name)
}

test "a curator creates a specimen and renames it, and that outlasts a restart" {
  in_lab(lab => {
    tab = lab.hala.open("/specimens")
    tab.click("New specimen")
    tab.type("Name", " Dorudon A ")
    tab.click("Create")
    expect tab.address() == "/specimens/1" and names_in(lab) == ["Dorudon A", "No specimen"]

    tab.click("Rename")
    tab.type("Name", "DORUDON A")
    tab.click("Save")
    expect tab.texts(css("h1")) == ["DORUDON A"]
    restart()
    expect names_in(lab) == ["DORUDON A", "No specimen"]
  })
}

test "the other members see a specimen, but can't create or rename one" {
  in_lab(lab => {
    id = lab.specimen("Dorudon A")
    person = each(lab.mona, lab.rana)
    tab = person.open("/specimens")
    expect not tab.is_visible("New specimen")
    tab.click("Dorudon A")
    expect tab.texts(css("h1")) == ["Dorudon A"] and not tab.is_visible("Rename")
    expect person.client.post_call(Server.specimens.create("B")).status() == 403
    renaming = Server.specimens.rename(id, Edit.of("Dorudon A", "B"))
    expect person.client.post_call(renaming).status() == 403
    expect not anonymous().open_tab(each("/specimens", "/specimens/1")).screen().contains("Dorudon")
  })
}

test "a specimen that isn't there has no screen, and “No specimen” can't be renamed" {
  in_lab(lab => {
    tab = lab.hala.open("/specimens/1")
    expect tab.is_visible("There's no such specimen.")
    tab.visit("/specimens/0")
    expect tab.texts(css("h1")) == ["No specimen"] and not tab.is_visible("Rename")
    expect lab.hala.refusal(Server.specimens.rename(0, Edit.of("No specimen", "A"))) is not none
  })
}
