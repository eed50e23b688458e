// Enter, or leaving a field, enters what it shows or refuses it, whatever happened before.
import json
import test_tabs { BrowserTab, css, open_tab }
import ./page_helpers { enter }
import ./plan { Plan, sample }

with test_tabs

table Field | label: Str         | first: Str | refusal: Str {
  limit     | "Connection limit" | "400"      | "“Connection limit” stays at"
  title     | "Name"             | "Reports"  | "A name needs"
  instances | "Instances"        | "1"        | "“Instances” stays at"
  minimum   | "Needs at least"   | "14"       | "“Needs at least” stays at"
  wanted    | "Would like"       | "22"       | "“Would like” stays at"
  today     | "Runs today"       | "22"       | "“Runs today” stays at"
}

// Each of these comes after some typing, and leaves the focus in the field.
type Interruption = another_tab | nudge | entry | refusal

// No field takes this, since it can't be seen.
const junk = "\u{ad}"

// The sample, with 20 in this field.
fn with_twenty(field: Field) -> Plan {
  var plan = sample()
  match field {
    :limit => plan.limit = 20
    :title => plan.adjust(4, :name("20"))
    :instances => plan.adjust(4, :instances(20))
    :minimum => plan.adjust(4, :minimum(20))
    :wanted => plan.adjust(4, :wanted(20))
    :today => plan.adjust(4, :today(20))
  }

  plan
}

fn as_saved(plan: Plan) -> Text? { json.encode(plan.written()) }

fn interrupt(tab: BrowserTab, field: Field, interruption: Interruption) {
  tab.type(field.label, "19")
  match interruption {
    :another_tab => tab.store(:local, "plan", as_saved(with_twenty(field)))
    :nudge if field != :title => tab.fire_event("Increase {field.label}", "click")
    :nudge | :entry => enter(tab, field.label, "20")
    :refusal => for text in ["20", junk] { enter(tab, field.label, text) }
  }

  expect tab.value(field.label) == "20" and tab.is_focused(field.label)
}

test "in any field, Enter or leaving enters what it shows, or refuses it once" {
  set_time_limit(120s)
  (field, key) = (each(Field.all), each("enter", "tab"))
  tab = open_tab("/")
  _ = tab.bounding_box("Undo")  // This moves the test to Chromium, whose events are what's tested.
  for interruption in Interruption.all {
    for text in [field.first, junk] {
      tab.store(:local, "plan", none)
      tab.reload()
      if field != :limit { tab.click("Adjust Reports") }
      interrupt(tab, field, interruption)
      refusals = tab.count(css(".toast"), showing: field.refusal)
      tab.type(field.label, text)
      tab.press(key)

      (plan, shown) = if text == junk { (with_twenty(field), "20") } else { (sample(), text) }
      expect tab.stored(:local, "plan") == as_saved(plan)
      expect tab.value(field.label) == shown and not tab.is_visible("Not entered")
      expect tab.count(css(".toast"), showing: field.refusal) == refusals + Int(text == junk)
    }
  }
}
