// Enter, or leaving a field, enters what it shows or refuses it, whatever happened before.
import test_tabs { BrowserTab, css, open_tab }
import ./page_helpers { Field, as_saved, enter, move_to_chromium }
import ./plan { Plan, sample }

with test_tabs

// Each of these comes after some typing, and leaves the focus in the field.
type Interruption = another_tab | nudge | entry | refusal

// No field takes this, since it can't be seen.
const junk = "\u{ad}"

fn refusal_in(field: Field) -> Text {
  if field == :title { "A name needs" } else { "“{field.label}” stays at" }
}

// The sample, with 20 in this field.
fn with_twenty(field: Field) -> Plan {
  var plan = sample()
  match field {
    :limit => plan.limit = 20
    :title => plan.adjust(4, :name("20"))
    :instances => plan.adjust(4, :instances(20))
    :minimum => plan.adjust(4, :minimum(20))
    :wanted => plan.adjust(4, :wanted(20))
    :today => plan.adjust(4, :today(20))
  }

  plan
}

fn interrupt(tab: BrowserTab, field: Field, interruption: Interruption) {
  tab.type(field.label, "19")
  match interruption {
    :another_tab => tab.store(:local, "plan", as_saved(with_twenty(field)))
    :nudge if field != :title => tab.fire_event("Increase {field.label}", "click")
    :nudge | :entry => enter(tab, field.label, "20")
    :refusal => for text in ["20", junk] { enter(tab, field.label, text) }
  }

  expect tab.value(field.label) == "20" and tab.is_focused(field.label)
}

test "in any field, Enter or leaving enters what it shows, or refuses it once" {
  set_time_limit(120s)
  (field, key) = (each(Field.all), each("enter", "tab"))
  tab = open_tab("/")
  move_to_chromium(tab)
  for interruption in Interruption.all {
    for is_junk in [false, true] {
      tab.store(:local, "plan", none)
      tab.reload()
      if field != :limit { tab.click("Adjust Reports") }
      text = if is_junk { junk } else { tab.value(field.label) }
      interrupt(tab, field, interruption)
      refusals = tab.count(css(".toast"), showing: refusal_in(field))
      tab.type(field.label, text)
      tab.press(key)

      (plan, shown) = if is_junk { (with_twenty(field), "20") } else { (sample(), text) }
      expect tab.stored(:local, "plan") == some(as_saved(plan))
      expect tab.value(field.label) == shown and not tab.is_visible("Not entered")
      expect tab.count(css(".toast"), showing: refusal_in(field)) == refusals + Int(is_junk)
    }
  }
}
