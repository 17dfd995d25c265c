// The dialog that adds or edits a line.
import calls
import widgets/dialog
import ../document
import ../rules/lines { Expense, ExpenseKind, Line }
import ../rules/terms { Terms }
import ../words { explain }
import ./line_forms { Entry, ExpenseForm, PersonForm }

pub type Subject = new_person | new_expense(ExpenseKind) | saved(Line)

fn Subject.title(self) -> Text {
  match self {
    :new_person => "Add a person"
    :new_expense(:partner) => "Add a partner institution"
    :new_expense(_) => "Add an expense"
    :saved(line) => "Edit {line.name}"
  }
}

// Returns the id of the line.
fn store(subject: Subject, entry: Entry) -> Int {
  :saved(line) = subject else return document.add(entry.name, entry.item)
  document.revise(line, entry.name, entry.item)
  line.id
}

pub view LineDialog(subject: Subject, terms: Terms, lines: [Line], on.saved: Int, on.close) {
  fn save(entry: Entry) {
    id = store(subject, entry) catch refusal {
      fail calls.invalid(
        explain(refusal),
        field: if refusal is :name_is_taken { "name" } else { none },
      )
    }

    on.saved(id)
  }

  // A stray click outside this kind of dialog doesn't throw away a form that's half filled.
  <dialog.AlertDialog aria-label={subject.title()} on.close={on.close()}>
    <h2>{subject.title()}</h2>
    match subject {
      :new_person => <PersonForm
        saved_name={none}
        saved={none}
        terms={terms}
        people={lines.filter(line => line.is_person())}
        on.save={save(value)}
        on.cancel={on.close()}
      />
      :new_expense(kind) => <ExpenseForm
        saved_name={none}
        saved={Expense(kind, [0, 0, 0, 0, 0])}
        terms={terms}
        partners={lines.filter(line => line.is_partner())}
        on.save={save(value)}
        on.cancel={on.close()}
      />
      :saved(Line { name, item: :person(person), .. }) => <PersonForm
        saved_name={name}
        saved={copy person}
        terms={terms}
        on.save={save(value)}
        on.cancel={on.close()}
      />
      :saved(Line { name, item: :expense(expense), .. }) => <ExpenseForm
        saved_name={name}
        saved={expense}
        terms={terms}
        on.save={save(value)}
        on.cancel={on.close()}
      />
    }
  </dialog.AlertDialog>
}
