// Using By day and Patterns in a tab, and reading them back.
import csv
import test_tabs { BrowserTab, css, role }

// Adds an area to the choice.
pub fn choose(tab: BrowserTab, name: Str) {
  tab.click("Areas")
  tab.click(role(:option, name))
  tab.press("escape")
}

// One series' figure for each hour that has bars.
pub fn bars(tab: BrowserTab, series: Str) -> Text {
  tab.texts(css(".bar.series-{series}")).join(" ")
}

// What's under each hour's bars.
pub fn captions(tab: BrowserTab) -> Text { tab.texts(css(".caption > *")).join(", ") }

// The open hour's empty seats and parties, and then its name and marks.
pub fn open_hour(tab: BrowserTab) -> Text {
  tab.texts(css(".chosen .bar, .chosen .caption > *")).join(", ")
}

// The rows of "How staff found each table", in Patterns.
pub fn table_rows(tab: BrowserTab) -> List<Text> {
  tab.texts(css(".table-uses tbody tr > *")).chunks(7).map(row => row.join(" "))
}

// The rows of the file, without its titles or any quotes that are put around its cells.
pub fn download(tab: BrowserTab) -> List<Text> {
  tab.click("Download CSV")
  file = tab.downloads().last() else panic("no file")
  csv.rows(file.text().replace("\u{feff}", ""), ',')[1..].map(row => row.join(","))
}

pub fn has_overlapping_figures(tab: BrowserTab) -> Bool {
  boxes = tab.bounding_boxes(css(".bar b"))
  boxes.any(box => boxes.count(other => other.overlaps(box)) > 1)
}
