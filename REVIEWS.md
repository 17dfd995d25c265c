# Reviews

## 2027-01-08, at ef7820c

I drove the built page in Chromium by mouse, keyboard and touch, at five window sizes.

- I compared 300 generated budgets with a model that I wrote from README.md's rules. For each I checked the totals and the room under the caps, took the advice, and with two years or more tried a move, its message and its Undo. They all agreed. At 200 lines, five years and both caps, each click took under a second.
- I tried odd figures and names, a German browser, a sorted table, repeated presses, and replacing a budget and getting it back. I also tried two tabs at once, full storage, damaged files, the spreadsheet and a PDF of the printout.
- I didn't try a crash, a budget from an earlier version, or another browser.

I found no wrong sum. There are three bugs, and each starts from the example.

### Bugs, worst first

1. **Undoing a change to the first month dates the project in the year 202.**
   - Input: in Terms, type 2028 over the year of **First month**, leave the field, and press **Undo** once.
   - Right answer: Jul 2027 – Jun 2030. That was one change, and Undo takes a change back, as it does for the other fields in Terms.
   - What it did: the dates became "Jul 202 – Jun 205". They outlast a reload, and **Print** goes ahead with "Year 1 Jul 202 – Jun 203". Further Undos give the years 20 and 2, and only the fourth gives 2027.
2. **A click on A year later can be lost, with no message, while a figure is being typed.** The last ticket's closing note suspected this.
   - Input: in a window of 1400 × 900, click Postdoctoral researcher's year 1, and scroll to the foot of the page. Type 8 over the 6, and without pressing Enter, click **A year later**.
   - Right answer: 0, 8 and 12 months, a request of $880,066, and a message that year 3's 12 months were dropped. README.md says that a move takes a figure that was still being typed, and that's what happens if the page isn't scrolled.
   - What it did: the panel jumped 19 pixels during the press, and nothing was moved. The months were 8, 12 and 12, and the request was $1,000,420. The new figure changes the totals, so it can look as if the click worked. With 12 in place of 8, a click on **Edit** was lost too. I also saw it with other lines or figures at 1366 × 650 and 1920 × 1000.
3. **Under both caps, the advice says that a cut is called for in years that have nothing to cut.**
   - Input: set the project cap to $970,000 and the yearly cap to $300,000, and choose Sensor buoys, with **Every year**.
   - Right answer: only year 1 is named. The line has $32,000, $0 and $0, and the headline and the change are both for year 1 alone.
   - What it did: below "Cut $10,560 in year 1", it said "The project cap calls for the cut in years 1, 2 and 3."

### For the owner to decide

README.md gives each of these as a choice or a gap. I tried them, and each could hurt a user.

- **One partner under two spellings gets two thresholds.** Adding "Lakeshore State Univ." with $50,000 charges another $27,500 of overhead, though Lakeshore State University has used its threshold. A dropped accent or a Cyrillic "а" does the same. The form lists the partners, but gives no warning. Should it warn of a near match?
- **Lengthening the project doesn't let a person that you added slip a year.** Add a postdoc with 12 months in each year, lengthen the project to four years, and press **A year later**. It's refused until you enter year 4's available time, as the message says. The example's people already have time there, so they don't show this. Is that wanted for a postdoc who starts late?
- **A partner's drop is reported without its own overhead.** With Lakeshore at 50%, **A year later** says that $30,000 was dropped, and the request falls by $45,000. The ticket's case 4 asks for that figure. Should the message give both?
- **A form can lose a figure as it's saved.** Type 9,999 for year 3 in Lab supplies' form, shorten the project to two years in another tab, and save the form. It closes with no message, and year 3 still has $3,000 when the project is lengthened again.
- **Any save in another tab empties this tab's Undo,** so a figure that a move dropped can then only be retyped.
- **The first change replaces a saved budget that can't be read.** The page warns of that and offers it as a file, but one press of **A year later** on the example is enough, with no question asked.
- **Under both caps, a cut that would mend a year can go unoffered.** With caps of $900,000 and $245,000 a year, Fieldwork and conferences gets "Cutting this isn't enough", though cutting $3,584 of it would bring year 3 under the yearly cap.

## 2027-01-08, a second review, at dd105ce

The code is the same as at ef7820c, so the three bugs above are still open. I drove the released page in headless Chromium on Linux, and looked where that review didn't.

- **Crashes:** I killed the browser seven times, from at once to two seconds after a change. The last change always came back.
- **Earlier versions:** I built the page at 4b52d11, 28e700d, f6b5af9 and 063c5d7, and made a budget in each, trying names that now clash. Each opened with the same totals, from the browser and from its file.
- **These worked too:** blocked storage, the Back button, Ctrl+Z in a field, 1,000 Undos, mending a refused form, and 16 hand-edited files. So did printing in dark mode, a five-year budget of $125 million on A4, and double clicks on the dialogs' buttons at nine window sizes.
- I didn't try another browser, a real phone or a screen reader, and I didn't check the arithmetic again.

There are three more bugs. Each starts from the example, in a window of 1400 × 900.

### Bugs, worst first

1. **A double click on Make this change makes the cut, and then adds money that nobody agreed to.**
   - Input: set the yearly cap to $225,000, and choose Lakeshore State University, with **Every year**. The advice is "Cut up to $23,584 in years 2 and 3", and shows year 1 staying at $35,000. Double-click **Make this change**.
   - Right answer: $35,000, $37,983 and $6,416, and a request of $949,959, as one click gives. That's the change that was read, and README.md says that it's one step of Undo.
   - What it did: it also added $20,430 to year 1, with no message. The line had $55,430, $37,983 and $6,416, and the request was $970,389. That's lower than before and under both caps, so it looks as if just the cut was made. One Undo gave $949,959, and not $980,560.
   - Postdoctoral researcher's year 1 goes from 6 months to 9.18 in the same way. I saw it with 0 to 250 ms between the clicks, with the project cap on and off, and at widths from 1024 to 1920, but not at 390.
2. **The click that ends some typing is lost in two more places, with no message.** These are like bug 2 above, but need no scrolling and aren't in the line's panel.
   - Input: in Terms, type "Collaborative Research: Forecasting Harmful Algal Blooms in the Great Lakes with Sensor Buoys" as the title. Without pressing Enter, click **Travel**, under "It's charged on".
   - Right answer: Travel is unticked, and the request is $969,560, as a second click gives.
   - What it did: the page jumped 44 pixels during the press. Travel stayed ticked, and the request stayed at $980,560. A click on the **Lines** tab was lost in the same way.
   - Input: in Lines, sort by **Total**, type 70000 for Lab supplies' year 1, and without pressing Enter, click the name Sensor buoys.
   - Right answer: the panel is for Sensor buoys.
   - What it did: the panel, with its advice and its buttons, stayed on Lab supplies.
3. **With a long title, Save to a file and Export a spreadsheet give no file.**
   - Input: set the title to "Прогнозування шкідливого цвітіння водоростей у водосховищах Дніпра за даними автономних буїв та супутникових спостережень в умовах зміни клімату", which has 144 characters. Choose either from **File**.
   - Right answer: a file, since Terms took the title, and a file is the only way to keep a second budget.
   - What it did: the browser cancelled both downloads, and the page said nothing. In plain English letters, a title of 239 saves and one of 240 doesn't. A browser with a window, or on another system, may shorten the name or ask for one, and I couldn't try that.

### For the owner to decide

- **A two-digit year is taken as it is.** Type 28 as the year of **First month**, and **Print** goes ahead with "Year 1 Jul 28 – Jun 29", which reads as days. Should a year that far off be refused?
- **Start your own keeps the made-up rates, and only README.md says that they're made up.** The word "Example" goes, and the new budget is costed at 55% overhead with no reminder. Should Terms say so?
- **The browser's own Print prints whichever tab is open.** A PDF made from Lines had its buttons and the advice, and no yearly budgets. The page's **Print** and Ctrl+P are right.
- **Two different people can count as one name.** After Yan Gao, adding Yang Ao is refused with "Another line has that name", since spaces don't count. Should the message name the line that it matched?
- **A tab that's still running a much earlier version can lose work.** With 28e700d in one tab, make a change in today's page in another, and then enter a figure in the old tab. After a reload that figure is gone, and neither tab warns of it. With 063c5d7 the old tab does warn. This matters only if a version that old is still in use.
