# Research Grant Budget

This web page helps a grants officer cost a research grant of one to five years. You enter people by months of effort, and expenses and partner institutions in dollars. The page works out raises, benefits and overhead, which is the university's percentage charge. It then finds how much of any line still fits under the sponsor's caps, and prints the yearly budgets. It has no server, and keeps your budget in the browser.

## Starting it

You need Stet, and Node 22.15 or later. Run this from the project's top, and open http://127.0.0.1:8080.

    stet run --watch

Stet's pages are experimental, and this one has only been tried in Chromium.

## A worked example

A first visit opens an example of three years, which asks for $980,560 and has $19,440 left under a cap of $1,000,000. If you've changed it, choose **File** and then **Open the example**. Suppose that the professor wants a technician in year 2, for as long as the cap allows.

1. **Cost the line.** Press **Add person**. Enter Technician as the name, choose the role Staff, enter 48,000 as the salary and 1 as year 2's months on this project, and press **Save**.
2. **See how it's worked out.** The line's panel shows that a raise makes year 2's salary $49,440. One month costs $4,120 of pay, $1,442 of benefits and $3,059 of overhead, or $8,621 in all. The total request is now $989,181.
3. **Find how far it can grow.** Under "How far could it grow?", press **Year 2**. The advice is "Add 1.25 months in year 2", and it goes on:
   > That adds $6,953 of direct costs and $3,825 of overhead, and leaves $41 under the cap. Another 0.01 months in year 2 wouldn't fit.
4. **Take the advice.** Press **Make this change**. The technician has 2.25 months in year 2, and the request is $999,959.
5. **Print.** Press **Print** for the totals and a page for each year. The years come to $289,584, $352,240 and $358,135.

For a budget of your own, press **Start your own** on the untouched example, or choose **File** and then **New budget**. That clears the lines and keeps the terms. The example's rates are made up, so enter yours first.

- **Lines** has the people, expenses and partners. Choose a line to get its advice, for one year or for every year. Over a cap, the advice says how much to cut. The line's panel can also edit it, remove it, or move it by a year.
- **Terms** has the project cap, the yearly cap, the salary limit, the raises and benefits, and what overhead is charged on.
- **Totals** and **Yearly budgets** are what **Print** puts on paper.
- **File** saves or opens a budget, and exports those sheets as a spreadsheet.

## What is proved, and what is only tested

The proofs hold for every budget, but they cover only the calculations, and not one that crashes. Reading what's typed or saved, which calculation a control calls, and all that's drawn or put into words are only tested. Each rule below ends with the files that prove it, which are in site/src/rules unless a folder is given.

### Proved of the costs

- **Raises, pay, benefits, a partner's own overhead and each year's overhead are right to the dollar,** by the rules below. Each cost is in its own year and category. (people.stet, lines.stet, totals.stet)
- **Pay is never worked out on more than the salary limit.** A nine-month salary gets nine twelfths of the limit, to the nearest dollar. The sponsor's and the university's parts add up exactly to the full pay and benefits. (people.stet)
- **A partner's threshold is used once.** Overhead is charged on the partner's earliest dollars, counting its own overhead, until they reach the threshold. If the terms skip partners, none are charged. (partners.stet, lines.stet)
- **Overhead skips what the terms say,** and nothing else but a partner's costs past its threshold. A line's overhead is less than a dollar from its exact share. Which line gets an odd dollar is only tested. (lines.stet, totals.stet)
- **The totals agree exactly.** Adding up by year, by category or by line gives the grand total, which never overflows. (agreement.stet, totals.stet)
- **The tables add up.** Each table in Totals and Yearly budgets, and "How it's worked out", adds up to the budget's own figure for its total, or for the overhead base. Those in Totals also add up across the years. Which rows are listed, their labels and headers, the rows that only explain, such as a salary or a partner's two parts, and the spreadsheet are only tested. (sheets/)
- **No choice of caps changes a cost,** even the choice to leave partners' own overhead out of them. (cap.stet)
- **What's left under a cap is the cap less the cost that counts toward it.** The figure at the top of the page is for the cap with least room, and on a tie the project's. Adding up the years for a project cap on direct costs is only tested, and so are a tie between years and how the bar is split. (cap.stet)

### Proved of the advice

- **Taking the advice never breaks a cap that was met.** A line is never cut while the project and the chosen years fit, and never grown while one of them is over. (growth.stet, proofs/growth.stet)
- **Taking the advice changes only that line's months or dollars, in the chosen years.** It never changes a salary, available time, a rate or a year past the project's end. No year goes below zero, or past a person's available time. (growth.stet, steps.stet)
- **Under a project cap alone, the advice is the largest equal change to the chosen years that fits.** Every smaller one fits too. (proofs/growth.stet, search.stet, monotonic.stet)
- **Under a yearly cap alone, each year that the advice changes gets as much of the line as fits.** A year that fits is never cut. A chosen year that's over is brought under if the line can do it, and is otherwise left alone. (year_by_year.stet)
- **Under both caps, the advice is the largest equal change that fits the project cap,** except that no year gets more than the yearly cap's advice would give it. If even emptying the chosen years wouldn't fit the project cap, nothing changes. (proofs/growth.stet, monotonic.stet)
- **The figures that the advice proposes are the ones that taking it gives,** if the budget hasn't changed in between. That its words match those figures, including "Add" or "Cut", the amount, the years and the costs, is only tested. (advice/, growth.stet)

### Proved of edits and old saves

- **No two lines have the same name,** which would give a partner two thresholds, or a person their time twice. Which spellings count as one name is only tested, and "MIT" and its full name count as two. (budget.stet)
- **Entering a figure in the table of lines changes that figure and nothing else.** It's refused only if the line is gone or the person lacks the time, and then nothing changes. The forms, and the fields in Terms, are only tested. (budget.stet)
- **A move shifts one line's months or dollars by a year, and changes nothing else.** Available time, and the years past the project's end, stay as they were. It's refused only if the project has one year, the line is gone or a person lacks the time, and then nothing changes. That one Undo takes it back, and which year a refusal names, are only tested. (moving.stet)
- **A move reports all that it drops.** What's left on the line, plus what's reported, is exactly what it had. The report has the year that was pushed off, and is never of a zero. (moving.stet)
- **A budget that an earlier version saved keeps its figures and terms.** It has its one cap, no salary limit and partners' rates of 0%. Which of its names get marked is only tested. (budget.stet, old_saves/)

### Checked as the page runs

- **Nobody is budgeted for more than their available time.** That's a condition on the type `Effort`, so no value that breaks it can exist. It's checked as a figure is entered or a file is read.
- **A budget always has a cap, and each partner has a rate, which no other line has.** Those are conditions on the types `Caps` and `Expense`.
- **No edit lands on a line that wasn't seen.** Make this change is refused unless it gives just the line that was shown. Any other edit to a line is refused if another tab has since removed or renamed it, or put a different one in its place.
- **No budget is costed on a term that its file didn't give.** One that lacks any term or rate that its version had, even one that's off or 0%, is refused, or is unreadable if the browser saved it. It's also checked for repeated names, and for figures that are out of range. Its title, investigator and sponsor may be missing.

### Only tested

- On generated budgets, the costs of each line, year and category, the room under each cap, the sheets and the advice are compared with a plain second version, in plain.tests. The years that the advice names are read back from its words, and a move is compared with retyping the line.
- What's drawn is read back from the page for the example, for the steps above, for projects of one to five years, and at 200 lines.
- Examples test the bars, the printout, the spreadsheet, the forms and their lists of names, the messages for refused figures, the keyboard, saving, files and Undo. They also test two tabs at once, even if one has missed the other's save, and that what each version of the page saved still opens with the same figures.
- A click or a tap that ends some typing is compared with pressing Enter first, on controls of each kind. Two quick presses on **Make this change** are tried for each of the example's lines, and **First month** is tried with generated keys. No test picks a month from the calendar.
- A file's name is checked for its length and its extension. That the file reaches the disk was tried by hand, in Chromium on Linux.
- For a crash, a test only checks where the budget is saved. Getting it back was tried by hand, by killing Chromium.

## The page's rules

These settle what the brief, SPEC.md, left open.

### Pay and overhead

- Money is in whole US dollars, and a half rounds up. Effort is in hundredths of a month. A budget has at most 200 lines, an amount is at most $99,999,999, and a rate is at most 100%.
- Raises start in year 2 and compound, and each year's salary is rounded. Pay is the salary times the months of effort, divided by the months that the salary pays for. Benefits are the role's percentage of that pay.
- A salary limit is for twelve months, and never rises. A salary that pays for fewer months gets that many twelfths of it, rounded. Pay is worked out on the lesser of that and the raised salary, and raises still compound on the real one. The university pays the rest of the pay and benefits, which is no part of the request.
- There's one overhead rate for the project. It's rounded once a year, on the year's base, and shared among the lines so that they add up. So a line's overhead can move by a dollar when another line changes.
- A partner's dollars are its own direct costs, and its own overhead is its rate of them, rounded each year. Their sum is our direct cost, and uses the threshold. The rate is in the partner's form, under **Edit**, and goes if the line becomes another kind.

### Caps

- The project cap limits the total or the direct costs, and the yearly cap limits each year's direct costs. A term can leave partners' own overhead out of the caps on direct costs, but never out of one on the total.
- A cap or a salary limit is off while its field is empty, and $0 is a limit like any other. Emptying the only cap is refused.
- The figure and the bar at the top of the page are for whichever cap has least room. On a tie that's the project's, and then the earliest year's. Under a yearly cap, what each year has left, or is over by, is beside the bar, and with both caps so is the project's.

### The advice

- Under a project cap alone, growing "in every year" adds the same amount to each, except that a year stops at a person's available time, and a cut stops at zero.
- Under a yearly cap alone, each year is judged by itself. With **Every year** chosen, each grows by its own most, unless some are over. Then each of those gets its own smallest cut, and the rest stay as they are. So does a year that the line can't bring under, and the advice says how far over it would be with nothing there.
- Under both caps, what the yearly cap's advice would leave in each year is that year's ceiling. The chosen years move by one equal amount to the most that fits the project cap, each held at its ceiling and at zero. The words give the room under both caps, and say what stops the line.
- A cut or an addition names just the years whose figures change, and says "in every year" only if they all do. The words below it may also say why another year can't grow, and they name each year that will still be over a yearly cap.
- **Make this change** is one step of Undo, and isn't offered while a figure is still being typed. A double click or a double tap takes only the advice that was showing. A later click may take the next, and so does a second press of Enter.

### Years, and moving a line

- Shortening the project keeps the dropped years' figures, uncounted, and a move leaves them where they are.
- **A year later** and **A year earlier** move a line's months or dollars by a year, in one step of Undo, even if that goes over a cap. A move takes the line as it's saved, with a figure that was still being typed or that another tab has just changed.
- A figure that's pushed off either end of the project is dropped, and a message says how much and from which year. Each drop has its own message, for ten seconds. In a wide window that's at the left, clear of the advice.
- Available time is entered for each year, and doesn't move with a person's months. A move that would put more months in a year than they have is refused whole, and the message names the first such year.
- A one-year project has neither button, and a move is refused if another tab has shortened the project to one year.

### Typing and clicking

- Wherever dollars are typed, an amount with commas begins with one to three digits, the first of which isn't 0, and has three after each comma. A rate may have one "%" after it.
- **First month** takes the years 2000 to 2099, though a budget that was saved with another year opens as it was. An edit is one step of Undo. It's entered at Enter or when the field is left, or at once if it's picked from the calendar and no key has been pressed in the field.
- A figure that's malformed or out of range, in Lines or Terms, changes nothing, and the message names its field and says what that takes. It stays to be put right until the field is left.
- Months beyond a person's available time, and an empty field for the only cap, are refused when they're entered, and the field goes back to the budget's figure.
- A click or a tap that ends some typing enters it, and then acts on what was pressed. Nothing is entered while the button is down, so nothing moves from under the pointer. An **Undo** that was grayed out only ends the typing, and so does **Redo**, since the entry leaves nothing to redo.
- From the keyboard, Enter on a line's name goes to its panel, and Escape comes back.

### Printing and the spreadsheet

- Nothing is printed while a field has a figure that would be refused, for any of the reasons above.
- Each year's page states the limits in force. Totals has the direct costs that count, while partners' own overhead is left out, and what the university pays, if it pays anything.
- The sheets show a partner's direct costs and its own overhead as two parts, unless its rate is 0%.
- The spreadsheet has the same sheets, and with both caps it also has the room under each. It has no title inside.

### Saving

- The browser keeps the budget, where it outlasts a crash, and asks before it leaves work that isn't saved yet.
- **Undo** takes back the last 1,000 changes, until the page is reloaded. A save in another tab empties it.
- A file is named for the title, cut to 215 bytes, or "Budget" if that's only blanks and punctuation. A saved budget has the whole title inside.

## Limits

- **Which names count as one.** Two names are the same if they differ only in capitals, spaces, punctuation, the width or style of a letter, or characters that don't show. Accents and symbols count, and "Aim 1.1" isn't "Aim 11". So two people such as Yan Gao and Yang Ao can count as one, and the second is refused. A budget that was saved before that rule still opens with the same figures, and a name that's now repeated or blank gets "(check this name)" after it. A partner that's on two such lines has two thresholds until you merge them.
- **Similar names count as two.** The page doesn't guess at similar names. "MIT" and its full name, "Montreal" and "Montréal", or a name with a look-alike letter from another alphabet count as two partners, each with its own threshold, or as two people. So the form that adds a partner or a person lists those that the budget has, and says that each belongs on one line.
- **Available time in added years.** If the project is lengthened, people that you've added have none in the new years until you enter it. Until then, they can't be given months there, or be moved into them.
- **A partner's drop message** gives its dollars without its own overhead, so the request can fall by more than that.
- **What two tabs can lose.** Half-typed text may be dropped if another tab removes or renames its line, or drops its year, and so may that year's figure in an open form. A figure that's entered in a tab that's still running a much earlier version of the page can be lost with no warning.
- **An unreadable save is replaced by the next change,** with no question asked. Until then, the page shows the example, or else a budget that an earlier version of the page saved, and says which. It offers what was saved as a file.
- **There's no advice when no cut fits the project cap.** If emptying the chosen years leaves the project over, no change is offered, even one that would bring a year under the yearly cap.
- **Start your own keeps the terms,** including the example's made-up rates, caps and dates, and doesn't remind you to change them.
- **The browser's own Print,** from its menu, prints whichever tab is open. Use the page's **Print** or Ctrl+P for the totals and the yearly budgets.

## The code

    stet prove      # proves the claims
    stet test       # runs the tests
    stet release    # writes the site to site/dist

| In site/src | What it does |
|-|-|
| app.stet, document.stet | The first is the page, and the second holds the open budget, saves it and has Undo. |
| rules/ | It has the budget, its arithmetic and their proofs. To grow a line, steps.stet changes it, search.stet finds the largest step under one cap, year_by_year.stet does that for each year, and growth.stet takes the advice. monotonic.stet proves that the search is sound, and proofs/growth.stet proves what the advice guarantees. |
| advice/ | It puts the advice into words. advice.stet has the headline, each kind of cap has a file for the words below that, and phrases.stet has what they share. |
| sheets/ | It arranges the figures in tables, for the page and the spreadsheet. |
| views/ | It draws the page. field.stet has the one field for anything that's typed outside a form. |
| field_kinds.stet, typed_dollars.stet, words.stet | They read what's typed, and write figures, dates and refusals. |
| example.stet | It has the budget that a first visit opens. |
| old_saves/ | It reads what earlier versions of the page saved. Those readers are frozen. |
| helpers/ | It has what the page's tests share, for reading the page, editing its budget and reaching its saves. |

A file's tests are beside it. A subject that spans several files, such as the salary limit or stale advice, has a .tests file that's named for it. The spec functions, rules/plain.tests and the wording in the advice's tests check the code, so don't merge them with it.

The page uses Stet's look, data_table, undo, icons, dialog, menus, tabs, toasts, tooltips and shortcuts. It leaves out these parts:
- data_table's grid edits a row's own fields, and here a cell is one item of a list, in months or in dollars. So the table has plain fields. Like those in Terms, they read their own text, since outside a form Stet refuses a figure without saying what's wanted.
- sortable isn't needed, since lines are listed by category, and nor is panes, since the side panel's width follows the number of years.
- uploads shows the progress of files that are sent, and this page reads just one small file on the device, which is chosen from a menu and not by a button.
