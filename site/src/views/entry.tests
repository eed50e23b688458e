// When what's typed in a field counts.
import test_tabs { BrowserTab, css, open_tab, wait }
import ../audit { audit_screen }
import ../page_helpers {
  Field, as_saved, enter, move_to_chromium, saved_plan, sizes, slider, summary_of,
}
import ../plan { Plan, sample }
import ../touch_helpers { open_phone, slide_to_the_end, swipe }

with test_tabs

// Each of these comes after some typing, and leaves the focus in the field.
type Interruption = another_tab | nudge | entry | refusal

// No field takes this, since it can't be seen.
const junk = "\u{ad}"

fn refusal_in(field: Field) -> Text {
  if field == :title { "A name needs" } else { "“{field.label}” stays at" }
}

// The sample, with 20 in this field.
fn with_twenty(field: Field) -> Plan {
  var plan = sample()
  match field {
    :limit => plan.limit = 20
    :title => plan.adjust(4, :name("20"))
    :instances => plan.adjust(4, :instances(20))
    :minimum => plan.adjust(4, :minimum(20))
    :wanted => plan.adjust(4, :wanted(20))
    :today => plan.adjust(4, :today(20))
  }

  plan
}

fn interrupt(tab: BrowserTab, field: Field, interruption: Interruption) {
  tab.type(field.label, "19")
  match interruption {
    :another_tab => tab.store(:local, "plan", as_saved(with_twenty(field)))
    :nudge if field != :title => tab.fire_event("Increase {field.label}", "click")
    :nudge | :entry => enter(tab, field.label, "20")
    :refusal => for text in ["20", junk] { enter(tab, field.label, text) }
  }

  expect tab.value(field.label) == "20" and tab.is_focused(field.label)
}

test "in any field, Enter or leaving enters what it shows, or refuses it once" {
  set_time_limit(120s)
  (field, key) = (each(Field.all), each("enter", "tab"))
  tab = open_tab("/")
  move_to_chromium(tab)
  for interruption in Interruption.all {
    for is_junk in [false, true] {
      tab.store(:local, "plan", none)
      tab.reload()
      if field != :limit { tab.click("Adjust Reports") }
      text = if is_junk { junk } else { tab.value(field.label) }
      interrupt(tab, field, interruption)
      refusals = tab.count(css(".toast"), showing: refusal_in(field))
      tab.type(field.label, text)
      tab.press(key)

      (plan, shown) = if is_junk { (with_twenty(field), "20") } else { (sample(), text) }
      expect tab.stored(:local, "plan") == some(as_saved(plan))
      expect tab.value(field.label) == shown and not tab.is_visible("Not entered")
      expect tab.count(css(".toast"), showing: refusal_in(field)) == refusals + Int(is_junk)
    }
  }
}

test "a nudge goes on from a number that has only been typed" {
  tab = open_tab("/")
  tab.type("Connection limit", "200")
  tab.click("Increase Connection limit")
  expect tab.value("Connection limit") == "201"
}

// The click is fired, so that it leaves the focus where it is.
test "in any field, a typed number isn't taken for an entered one, and a nudge goes on from it" {
  tab = open_tab("/")
  label = each("Connection limit", "Instances", "Needs at least", "Would like", "Runs today")
  (button, step) = each(("Increase", 1), ("Decrease", -1))
  if label != "Connection limit" { tab.click("Adjust Reports") }
  tab.type(label, "21")
  audit_screen(tab, sample())
  tab.fire_event("{button} {label}", "click")
  expect tab.value(label) == "{21 + step}" and not tab.is_visible("Not entered")
  audit_screen(tab, saved_plan(tab))
}

test "an entry that isn't a limit is turned down" {
  tab = open_tab("/")
  enter(tab, "Connection limit", each("", "0", "-5", "2.5", "2,5", "400,", "lots", "1000000"))
  expect tab.is_visible("“Connection limit” stays at 400. Use a whole number from 1 to 999999.")
  expect tab.value("Connection limit") == "400" and sizes(tab) == "11 10 11 5 14"
}

test "an entry counts though Enter was never pressed" {
  tab = open_tab("/")
  tab.click("Adjust Mailer")
  tab.type("Would like", "2")
  if each(true, false) { tab.click("Done") } else { tab.press("escape") }
  expect sizes(tab) == "11 10 11 2 14"
}

test "a refusal still shows if the entry was left by closing the sheet" {
  tab = open_tab("/")
  tab.click("Adjust Mailer")
  tab.type("Instances", "0")
  tab.click("Done")
  expect tab.is_visible("“Instances” stays at 4. Use a whole number from 1 to 9999.")
}

test "a field that was typed in shows the limit that another tab has since set" {
  (first, second) = (open_tab("/"), open_tab("/"))
  enter(first, "Connection limit", "400")
  enter(second, "Connection limit", "640")
  expect first.value("Connection limit") == "640" and sizes(first) == "20 16 18 5 22"
  enter(first, "Connection limit", "400")
  expect first.value("Connection limit") == "400" and sizes(first) == "11 10 11 5 14"
}

test "the name field follows another tab in the same way" {
  (first, second) = (open_tab("/"), open_tab("/"))
  for tab in [first, second] { tab.click("Adjust Mailer") }
  enter(first, "Name", "Mailer")
  enter(second, "Name", "Post")
  expect first.value("Name") == "Post"
}

test "the limit from before a slide can be typed back, though a number was left unentered" {
  tab = open_phone(390, 844)
  tab.type("Connection limit", each("500", ""))
  slide_to_the_end(tab)
  expect tab.value("Connection limit") == "768"

  tab.type("Connection limit", "400")
  tab.press(each("enter", "tab"))
  expect sizes(tab) == "11 10 11 5 14" and not tab.is_visible("Not entered")
  expect summary_of(tab).starts_with("Of the database's 400 connections")
  tab.reload()
  expect tab.value("Connection limit") == "400" and sizes(tab) == "11 10 11 5 14"
}

test "a typed limit counts once she scrolls to the pool sizes" {
  tab = open_phone(390, 844)
  tab.type("Connection limit", "112")
  swipe(tab, "body", tab.bounding_box(css(".budget")), 0.0, -200.0)
  expect tab.value("Connection limit") == "112" and sizes(tab) == "4 2 2 1 14"
}

test "a press lands, though it enters a limit that moves the results" {
  tab = open_tab("/")
  tab.resize(each(390, 1280), 800)
  move_to_chromium(tab)
  tab.type("Connection limit", "99")
  if each(true, false) { tab.tap("Adjust Search") } else { tab.click("Adjust Search") }
  expect tab.texts(css(".editor .no-size")) == ["No pool size: the limit is 13 connections short."]
  tab.click("Done")

  tab.type("Connection limit", "640")
  tab.click("Copy summary")
  expect (tab.copied() else "").starts_with("Of the database's 640 connections")
  expect not tab.is_focused("Connection limit")
}

test "if that press opens a sheet, a keyboard goes on from the limit once it has closed" {
  tab = open_tab("/")
  move_to_chromium(tab)
  tab.type("Connection limit", "401")
  for label in ["Adjust Search", "Done"] { tab.click(label) }
  wait(1s)
  tab.press("tab")
  expect tab.is_focused("Decrease Connection limit")
}

test "a notice can be dismissed though the press itself brings up another" {
  tab = open_tab("/")
  tab.click("Copy summary")
  tab.type("Connection limit", "lots")
  expect tab.is_visible("Copied the summary.")
  move_to_chromium(tab)
  tab.click("Dismiss")
  wait(1s)
  expect not tab.is_visible("Copied the summary.")
}

test "a press on the slider moves it at once, though a limit has only been typed" {
  tab = open_tab("/")
  tab.type("Connection limit", "500")
  tab.point_at(slider, tab.bounding_box(slider).width - 1.0, 22.0)
  tab.pointer_down()
  expect tab.value("Connection limit") == "768"
}
