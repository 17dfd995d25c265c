# Research Grant Budget

A web page for costing a research grant of one to five years. It works out salaries, benefits and overhead line by line, prints yearly budgets, and finds how much of any line still fits under the sponsor's caps. It has no server, and keeps the budget in the browser, where it outlasts a crash. The browser asks before it leaves work that isn't saved yet.

It's written in Stet. Stet's pages are experimental, and this one has only been tried in Chromium.

    stet run --watch    # serves it at http://127.0.0.1:8080, with Node 22.15 or later
    stet prove          # proves its claims
    stet test           # runs its tests
    stet release        # writes the site to site/dist

## Using it

The page opens with an example to try. **Start your own** clears its lines and keeps its terms.

- **Lines** has the people, in months of effort, and the expenses and partners, in dollars. Choose a line to see how it's worked out and how far it could grow, in one year or in every year. Over the cap, it says how much to cut. If there's a yearly cap, it advises year by year. **Edit** has a partner's own overhead rate. From the keyboard, Enter on a line's name goes to its panel, and Escape comes back.
- **A year later** and **A year earlier**, in that panel, move the line's months or dollars by a year, in one step of Undo, even if that goes over a cap. A figure that's pushed off either end of the project is dropped, and a message says how much and from which year. Figures that are kept past the project's end stay there. A one-year project has neither button.
- **Terms** has the project cap, the yearly cap, the salary limit, the raises and benefits, and what overhead is charged on. The example's rates are made up, so enter your own.
- **Totals** and **Yearly budgets** are what **Print** puts on paper, and each year's page states the limits in force. Totals also has the direct costs that count, while partners' own overhead is left out, and what the university pays, if it pays anything.
- **File** saves or opens a budget, and exports those sheets as a spreadsheet, which with both caps also has the room under each. **Undo** takes back the last 1,000 changes, until the page is reloaded or another tab saves.

## The rules that it keeps

These are proved for every budget, but only of the calculations, and not of one that crashes. Reading what's typed or saved, which calculation a control calls, and all that's drawn or put into words are only tested. The files are in site/src, mostly in rules/.

| What's proved | Where | What else is only tested |
|-|-|-|
| **A partner's threshold is used once.** Overhead is charged on the partner's earliest dollars, counting its own overhead, until they reach the threshold. If the terms skip partners, none are charged. | partners.stet, lines.stet | |
| **No two lines have the same name,** which would give a partner two thresholds, or a person their time twice. | budget.stet | Which spellings count as one name. A partner that's entered as both "MIT" and its full name does get two thresholds. |
| **Raises, pay, benefits, a partner's own overhead and each year's overhead are right to the dollar,** by the rules below. Each cost is in its own year and category. | people.stet, lines.stet, totals.stet | |
| **Pay is never worked out on more than the salary limit.** A nine-month salary gets nine twelfths of the limit, to the nearest dollar. The sponsor's and the university's parts add up exactly to the full pay and benefits. | people.stet | |
| **No choice of caps changes a cost,** even the choice to leave partners' own overhead out of them. | cap.stet | |
| **Overhead skips what the terms say,** and nothing else but a partner's costs past its threshold. A line's overhead is less than a dollar from its exact share. | lines.stet, totals.stet | Which line gets an odd dollar. |
| **The totals agree exactly.** Adding up by year, by category or by line gives the grand total, which never overflows. | agreement.stet, totals.stet | |
| **What's left under a cap is the cap less the cost that counts toward it.** The figure at the top of the page is for the cap with least room, and on a tie the project's. | cap.stet | Adding up the years for a project cap on direct costs. How the bar is split. |
| **The tables add up.** Each table in Totals and Yearly budgets, and "How it's worked out", adds up to the budget's own figure for its total, or for the overhead base. Those in Totals also add up across the years. | sheets/ | Which rows are listed, and that each figure has the right label and header. Rows that only explain, such as a salary or a partner's two parts. The spreadsheet. |
| **Entering a figure in the table of lines changes that figure and nothing else.** It's refused only if the line is gone or the person lacks the time, and then nothing changes. | budget.stet | The forms, and the fields in Terms. |
| **Taking the advice never breaks a cap that was met.** A line is never cut while the project and the chosen years fit, and never grown while one of them is over. | growth.stet, year_by_year.stet, cap.stet | |
| **Under a project cap alone, the advice is the largest equal change to the chosen years that fits.** Every smaller one fits too. No year goes below zero, or past a person's available time. | growth.stet, monotonic.stet | |
| **Under a yearly cap alone, each year that the advice changes gets as much of the line as fits.** A year that fits is never cut. A chosen year that's over is brought under if the line can do it, and is otherwise left alone. | year_by_year.stet | |
| **Under both caps, the advice is the largest equal change that fits the project cap,** except that no year gets more than the yearly cap's advice would give it. If even emptying the chosen years wouldn't fit the project cap, nothing changes. | growth.stet, monotonic.stet | |
| **The figures that the advice proposes are the ones that taking it gives,** if the budget hasn't changed in between. | advice.stet, growth.stet | That the advice's words match those figures, including "Add" or "Cut", the amount, the years and the costs. |
| **Taking the advice changes only that line's months or dollars, in the chosen years.** It never changes a salary, available time, a rate or a year past the project's end. | growth.stet | |
| **A move shifts one line's months or dollars by a year, and changes nothing else.** Available time, and the years past the project's end, stay as they were. It's refused only if the project has one year, the line is gone or a person lacks the time, and then nothing changes. | moving.stet | That one Undo takes it back, and which year a refusal names. |
| **A move reports all that it drops.** What's left on the line, plus what's reported, is exactly what it had. The report has the year that was pushed off, and is never of a zero. | moving.stet | |
| **A budget that an earlier version saved keeps its figures and terms.** It has its one cap, no salary limit and partners' rates of 0%. | budget.stet, second_version.stet, third_version.stet | Which names get marked. |

These are checked as the page runs:
- **Nobody is budgeted for more than their available time.** That's a condition on the type `Effort`, in people.stet, so no value that breaks it can exist. It's checked as a figure is entered or a file is read.
- **A budget always has a cap, and each partner has a rate, which no other line has.** Those are conditions on the types `Caps` and `Expense`.
- **Make this change** is refused unless it gives just the line that was shown. Any other edit to a line is refused if another tab has since removed or renamed it, or put a different one in its place.
- A budget that's read from a file or from the browser is also checked for repeated names, and for figures that are out of range.
- **No budget is costed on a term that its file didn't give.** One that lacks any term or rate that its version had, even one that's off or 0%, is refused, or is unreadable if the browser saved it. Its title, investigator and sponsor may be missing.

The rest is only tested:
- On generated budgets, the costs of each line, year and category, the room under each cap, the sheets and the advice are compared with a plain second version, in rules/plain.tests. A move is compared with retyping the line.
- What each version of the page has saved still opens, with the same figures.
- What's drawn is read back from the page for the example, for projects of one to five years, and at 200 lines. The bars, the printout and the spreadsheet are tested on examples.
- The forms and their lists of names, the messages for refused figures, the keyboard, saving, files, Undo, and two tabs at once, even if one has missed the other's save.
- A click or a tap that ends some typing is compared with pressing Enter first, on controls of each kind. Two quick presses on **Make this change** are tried for each of the example's lines, and **First month** with generated keys.
- The years that the advice names are read back from its words, on generated budgets under any caps.
- A file's name is checked for length and for its extension. That the file reaches the disk was tried by hand, in Chromium on Linux.
- For a crash, a test only checks where the budget is saved. Getting it back was tried by hand, by killing Chromium.

## What the brief left open

- Money is in whole US dollars, and a half rounds up. Effort is in hundredths of a month.
- Raises start in year 2 and compound, and each year's salary is rounded. Pay is the salary times the months of effort, divided by the months that the salary pays for. Benefits are the role's percentage of that pay.
- Available time is entered for each year. Shortening the project keeps the dropped years' figures, uncounted.
- There's one overhead rate for the project. It's rounded once a year, on the year's base, and shared among the lines so that they add up. So a line's overhead can move by a dollar when another line changes.
- A salary limit is for twelve months, and never rises. A salary that pays for fewer months gets that many twelfths of it, rounded. Pay is worked out on the lesser of that and the raised salary, and raises still compound on the real one. The university pays the rest of the pay and benefits, which is no part of the request.
- A partner's dollars are its own direct costs, and its own overhead is its rate of them, rounded each year. Their sum is our direct cost, and uses the threshold. The rate is in the partner's form, and goes if the line becomes another kind. At 0% there's only one part, so the sheets show just that.
- The project cap limits the total or the direct costs, and the yearly cap each year's direct costs. A cap or a salary limit is off while its field is empty, and $0 is a limit like any other. Emptying the only cap is refused. A term can leave partners' own overhead out of the caps on direct costs, but never out of one on the total.
- The headline figure and the bar are for whichever has least room: the project on a tie, and then the earliest year. Under a yearly cap, what each year has left, or is over by, is beside the bar, and with both caps so is the project's.
- Under a project cap alone, growing "in every year" adds the same amount to each, except that a year stops at a person's available time, and a cut stops at zero.
- Under a yearly cap alone, each year is judged by itself. With **Every year** chosen, each grows by its own most, unless some are over. Then each of those gets its own smallest cut, and the rest stay as they are. So does a year that the line can't bring under, and the advice says how far over it would be with nothing there. The words name each year that will still be over.
- Under both caps, what the yearly cap's advice would leave in each year is that year's ceiling. The chosen years move by one equal amount to the most that fits the project cap, each held at its ceiling and at zero. The words give the room under both caps, say what stops the line, and name each year that will still be over.
- Under any caps, a cut or an addition names just the years whose figures change, and says "in every year" only if they all do. The words below it may also say why another year can't grow.
- **Make this change** is one step of Undo, and isn't offered while a figure is still being typed. A double click or a double tap takes only the advice that was showing, and a later click may take the next.
- A click or a tap that ends some typing enters it, and then acts on what was pressed. Nothing is entered while the button is down, so nothing moves from under the pointer. An **Undo** that was grayed out only ends the typing, and so does **Redo**, since the entry leaves nothing to redo.
- A person's available time belongs to its year, and doesn't move with their months. A move that would put more months in a year than they have is refused whole, and the message names the first such year.
- A move takes the line as it's saved, with a figure that was still being typed or that another tab has just changed. It's refused if another tab has shortened the project to one year. Each drop has its own message, for ten seconds. In a wide window that's at the left, clear of the advice.
- A figure that's malformed or out of range, in Lines or Terms, changes nothing, and the message names its field and says what that takes. It stays to be put right until the field is left, and meanwhile stops a print. A rate may have one "%" after it.
- Wherever dollars are typed, an amount with commas begins with one to three digits, the first of which isn't 0, and has three after each comma.
- **First month** takes the years 2000 to 2099, and any other is out of range. An edit is one step of Undo. It's entered at Enter or when the field is left, or at once if it's picked from the calendar and no key has been pressed in the field. A budget that was saved with another year opens as it was.
- Months beyond a person's available time, or an empty field for the only cap, stop a print too while they're being typed. Once entered they're refused, and the field goes back to the figure that a print would have.
- A file is named for the title, cut to 215 bytes, or "Budget" if that's only blanks and punctuation. A saved budget has the whole title inside.
- A budget has at most 200 lines, an amount is at most $99,999,999, and a rate is at most 100%.

## Limits

- **Which names count as one.** Two names are the same if they differ only in capitals, spaces, punctuation, the width or style of a letter, or characters that don't show. Accents and symbols count, and "Aim 1.1" isn't "Aim 11". So two people such as Yan Gao and Yang Ao can count as one, and the second is refused. A budget that was saved before that rule still opens with the same figures, and a name that's now repeated or blank gets "(check this name)" after it. A partner that's on two such lines has two thresholds until you merge them.
- **Similar names count as two.** The page doesn't guess at similar names. "MIT" and its full name, "Montreal" and "Montréal", or a name with a look-alike letter from another alphabet count as two partners, each with its own threshold, or as two people. So the form that adds a partner or a person lists those that the budget has, and says that each belongs on one line.
- **Available time in added years.** If the project is lengthened, people that you've added have none in the new years until you enter it. Until then, they can't be given months there, or be moved into them.
- **A partner's drop message** gives its dollars without its own overhead, so the request can fall by more than that.
- **What two tabs can lose.** A save in one tab empties the other's Undo. Half-typed text may be dropped if another tab removes or renames its line, or drops its year, and so may that year's figure in an open form. A figure that's entered in a tab that's still running a much earlier version of the page can be lost with no warning.
- **An unreadable save is replaced by the next change,** with no question asked. Until then, the page shows the example, or else a budget that an earlier version of the page saved, and says which. It offers what was saved as a file.
- **There's no advice when no cut fits the project cap.** If emptying the chosen years leaves the project over, no change is offered, even one that would bring a year under the yearly cap.
- **Start your own keeps the terms,** including the example's made-up rates, caps and dates, and doesn't remind you to change them.
- **The browser's own Print,** from its menu, prints whichever tab is open. Use the page's **Print** or Ctrl+P for the totals and the yearly budgets.

## The code

In site/src, rules/ has the arithmetic and its proofs, sheets/ arranges the figures in tables, advice.stet, yearly_advice.stet and two_cap_advice.stet put the advice into words, figures.stet reads what's typed, document.stet holds the open budget, and views/ draws it. A field outside a form has to wait for views/presses.stet before it enters anything, or the click that left it can be lost.

It uses Stet's look, data_table, undo, icons, dialog, menus, tabs, toasts, tooltips and shortcuts. It leaves out these parts:
- data_table's grid edits a row's own fields, and here a cell is one item of a list, in months or in dollars. So the table has plain fields. Like those in Terms, they read their own text, since outside a form Stet refuses a figure without saying what's wanted.
- sortable isn't needed, since lines are listed by category, and nor is panes, since the side panel's width follows the number of years.
- uploads shows the progress of files that are sent, and this page reads just one small file on the device, which is chosen from a menu and not by a button.
