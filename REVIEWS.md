# Reviews

## 2027-01-08, at ef7820c

I drove the built page in Chromium by mouse, keyboard and touch, at five window sizes.

- I compared 300 generated budgets with a model that I wrote from README.md's rules. For each I checked the totals and the room under the caps, took the advice, and with two years or more tried a move, its message and its Undo. They all agreed. At 200 lines, five years and both caps, each click took under a second.
- I tried odd figures and names, a German browser, a sorted table, repeated presses, and replacing a budget and getting it back. I also tried two tabs at once, full storage, damaged files, the spreadsheet and a PDF of the printout.
- I didn't try a crash, a budget from an earlier version, or another browser.

I found no wrong sum. There are three bugs, and each starts from the example.

### Bugs, worst first

1. **Undoing a change to the first month dates the project in the year 202.**
   - Input: in Terms, type 2028 over the year of **First month**, leave the field, and press **Undo** once.
   - Right answer: Jul 2027 – Jun 2030. That was one change, and Undo takes a change back, as it does for the other fields in Terms.
   - What it did: the dates became "Jul 202 – Jun 205". They outlast a reload, and **Print** goes ahead with "Year 1 Jul 202 – Jun 203". Further Undos give the years 20 and 2, and only the fourth gives 2027.
2. **A click on A year later can be lost, with no message, while a figure is being typed.** The last ticket's closing note suspected this.
   - Input: in a window of 1400 × 900, click Postdoctoral researcher's year 1, and scroll to the foot of the page. Type 8 over the 6, and without pressing Enter, click **A year later**.
   - Right answer: 0, 8 and 12 months, a request of $880,066, and a message that year 3's 12 months were dropped. README.md says that a move takes a figure that was still being typed, and that's what happens if the page isn't scrolled.
   - What it did: the panel jumped 19 pixels during the press, and nothing was moved. The months were 8, 12 and 12, and the request was $1,000,420. The new figure changes the totals, so it can look as if the click worked. With 12 in place of 8, a click on **Edit** was lost too. I also saw it with other lines or figures at 1366 × 650 and 1920 × 1000.
3. **Under both caps, the advice says that a cut is called for in years that have nothing to cut.**
   - Input: set the project cap to $970,000 and the yearly cap to $300,000, and choose Sensor buoys, with **Every year**.
   - Right answer: only year 1 is named. The line has $32,000, $0 and $0, and the headline and the change are both for year 1 alone.
   - What it did: below "Cut $10,560 in year 1", it said "The project cap calls for the cut in years 1, 2 and 3."

### For the owner to decide

README.md gives each of these as a choice or a gap. I tried them, and each could hurt a user.

- **One partner under two spellings gets two thresholds.** Adding "Lakeshore State Univ." with $50,000 charges another $27,500 of overhead, though Lakeshore State University has used its threshold. A dropped accent or a Cyrillic "а" does the same. The form lists the partners, but gives no warning. Should it warn of a near match?
- **Lengthening the project doesn't let a person that you added slip a year.** Add a postdoc with 12 months in each year, lengthen the project to four years, and press **A year later**. It's refused until you enter year 4's available time, as the message says. The example's people already have time there, so they don't show this. Is that wanted for a postdoc who starts late?
- **A partner's drop is reported without its own overhead.** With Lakeshore at 50%, **A year later** says that $30,000 was dropped, and the request falls by $45,000. The ticket's case 4 asks for that figure. Should the message give both?
- **A form can lose a figure as it's saved.** Type 9,999 for year 3 in Lab supplies' form, shorten the project to two years in another tab, and save the form. It closes with no message, and year 3 still has $3,000 when the project is lengthened again.
- **Any save in another tab empties this tab's Undo,** so a figure that a move dropped can then only be retyped.
- **The first change replaces a saved budget that can't be read.** The page warns of that and offers it as a file, but one press of **A year later** on the example is enough, with no question asked.
- **Under both caps, a cut that would mend a year can go unoffered.** With caps of $900,000 and $245,000 a year, Fieldwork and conferences gets "Cutting this isn't enough", though cutting $3,584 of it would bring year 3 under the yearly cap.
