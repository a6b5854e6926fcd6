// Steps in the form that adds or corrects a song. Its parts are numbered from 1.
import test_tabs { BrowserTab }

pub fn fill_part(tab: BrowserTab, number: Int, low: Str, high: Str) {
  tab.type("Lowest note of part {number}", low)
  tab.type("Highest note of part {number}", high)
}

pub fn add_part(tab: BrowserTab, number: Int, name: Str, low: Str, high: Str) {
  tab.click("Add a part")
  tab.type("Name of part {number}", name)
  fill_part(tab, number, low, high)
}
