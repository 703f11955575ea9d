// A formula that's being added or edited.
import ../rules/formulas { Addend, Form, Formula, Part }
import ../rules/quotients { Unit }
import ./workspace { Workspace }

pub table Shape | label: Str {
  sum           | "Sum"
  ratio         | "Ratio"
  growth        | "Growth"
}

pub data Slot { part: Part? = none, is_subtracted: Bool = false }

// There are always two `slots` or more. A ratio uses the first two and growth the first, so that no
// choice is lost in trying another shape.
pub data FormulaDraft {
  id: Int = workspace.unsaved,
  name: Text = "",
  shape: Shape = :sum,
  slots: List<Slot> = [Slot {}, Slot {}],
  unit: Unit = :percentage,
}

pub fn FormulaDraft.of(formula: Formula) -> FormulaDraft {
  named = FormulaDraft { id: formula.id, name: formula.name }
  match formula.form {
    :sum(addends) => FormulaDraft {
      ..named,
      slots: addends.map(it => Slot { part: it.part, is_subtracted: it.is_subtracted }),
    }
    :ratio(dividend, divisor, unit) => FormulaDraft {
      ..named,
      shape: :ratio,
      slots: [Slot { part: dividend }, Slot { part: divisor }],
      unit,
    }
    :growth(part) => FormulaDraft { ..named, shape: :growth, slots: [Slot { part }, Slot {}] }
  }
}

// It's none until each part has been chosen.
pub fn FormulaDraft.finished(self) -> Formula? {
  form: Form = match @shape {
    :sum => {
      var addends = List<Addend>()
      for slot in @slots {
        addends.push(Addend { part: try slot.part, is_subtracted: slot.is_subtracted })
      }

      :sum(addends)
    }
    :ratio => :ratio(try @slots[0].part, try @slots[1].part, @unit)
    :growth => :growth(try @slots[0].part)
  }

  Formula { id: @id, name: @name, form }
}

// What stops it from being saved.
pub fn FormulaDraft.problem(self, work: Workspace) -> Text? {
  formula = @finished() else return "Choose each part."
  var trial = copy work
  trial.save_formula(formula) catch refusal { return refusal.text() }
  none
}

// The line items, and then the sums.
pub fn offered_parts(work: Workspace) -> List<Part> {
  sums = work.formulas.list.filter(it => it.form is :sum(_)).map(it => it.id).sorted()
  work.known_metrics().map(metric => Part.item(metric)) + sums.map(id => Part.sum(id))
}
