// How the page tests read the page. Nothing here changes it. Those tests start from the example
// budget, and the figures that they expect were worked out apart from this program.
import test_tabs { BrowserTab, css }
import ../rules/units { Hundredths }

// The direct costs, the overhead, the total, and the distance from the cap.
pub fn headline(tab: BrowserTab) -> List<Text> { tab.texts(css(".standing dd")) }

pub const example_headline: List<Text> = ["$685,171", "$295,389", "$980,560", "$19,440"]

// The total that's asked of the sponsor.
pub fn request(tab: BrowserTab) -> Text { headline(tab)[2] }

// The project's dates, below its title.
pub fn dates(tab: BrowserTab) -> Text { tab.texts(css(".details"))[0].split_text(" · ").list()[2] }

pub const example_dates = "Jul 2027 – Jun 2030"

// The room under each cap, if there's one on each year.
pub fn rooms(tab: BrowserTab) -> List<Text> { tab.texts(css(".each-room li")) }

// The width of each part of a bar.
pub fn widths(tab: BrowserTab, bar: Str) -> List<Text> {
  List.filled_by(tab.count(css("{bar} > span")), index => {
    style = tab.attribute(css("{bar} > span:nth-child({index + 1})"), "style") else ""
    style.replace("width: ", "").replace(";", "")
  })
}

// The text of each row of a table.
pub fn rows(tab: BrowserTab, table: Str) -> List<Text> { tab.texts(css("{table} tbody tr")) }

// What a line has in each year's field. The unit is "months" or "dollars".
pub fn entered(tab: BrowserTab, line: Str, unit: Str, years: Int = 3) -> List<Text> {
  List.filled_by(years, year => tab.value("{line}, {unit} in year {year + 1}"))
}

// The advice's headline, and the words below it.
pub fn answer(tab: BrowserTab) -> List<Text> { tab.texts(css(".growth p")) }

// Each year of the line, with the change that's proposed.
pub fn figures(tab: BrowserTab) -> List<Text> { tab.texts(css(".growth .number")) }

// What each year would have if the advice were taken, which ends a text such as "$35,000 →
// $54,440".
pub fn proposed_numbers(tab: BrowserTab) -> List<Hundredths> {
  figures(tab).map(text => number_in(text.cut_text("→ ").1 else text))
}

pub fn number_in(text: Str) -> Hundredths {
  Hundredths.read(text.cut(' ').0.replace("$", "").replace(",", ""))
    else panic("that isn't a figure")
}
