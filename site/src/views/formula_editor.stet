// The dialog where a formula is added or edited, and the line that says what one is.
import icons { Icon }
import widgets/dialog
import widgets/toasts

import ../rules/calculations { Plan }
import ../rules/formulas { Formula, Part }
import ../rules/metrics { Kind }
import ../rules/quotients { Unit }
import ../saved
import ../shown
import ../work/formula_draft { FormulaDraft, Shape, Slot }
import ../work/workspace

pub view Definition(formula: Formula, on.edit) {
  <div class="row definition">
    <p>{saved.work.formulas.definition(formula.form)}</p>
    <button class="ghost small" aria-label="Edit {formula.name}" on.click={on.edit()}>
      <Icon name={icons.pencil}/>"Edit"
    </button>
    <button class="ghost small" aria-label="Delete {formula.name}" on.click={remove(formula)}>
      <Icon name={icons.trash_2}/>"Delete"
    </button>
  </div>
}

fn remove(formula: Formula) {
  // A refusal can't leave the change itself, so it's found by trying again.
  saved.change(work => work.formulas.remove(formula.id) catch _ {})
  var trial = copy saved.work.formulas
  trial.remove(formula.id) catch refusal {
    toasts.show(refusal.text(), kind: :error, duration: 10s)
    return
  }

  toasts.show("Deleted “{formula.name}”. Undo brings it back.")
}

pub view FormulaEditor(start: FormulaDraft, on.close) {
  var edited = start
  live problem = @edited.problem(saved.work)
  live parts = formula_draft.offered_parts(saved.work)
  title = if start.id == workspace.unsaved { "New formula" } else { "Edit the formula" }

  fn save() {
    if @problem is not none { return }
    formula = @edited.finished() else return

    // If another tab has just made this a refusal, the dialog stays open and says why.
    saved.change(work => work.save_formula(formula) catch _ {})
    all = saved.work.formulas
    kept = all.list.first_where(
      it => it.form == formula.form and workspace.is_same_name(it.name, formula.name)
    ) else return
    shown.choose_subject(:formula(Plan(kept, all)))
    on.close()
  }

  <dialog.Dialog aria-label={title} on.close={on.close()}>
    <form on.submit={save()}>
      <h2>{title}</h2>
      <label>"Name" <input autofocus value={edit @edited.name}/></label>
      <div class="segmented" role="group" aria-label="Form">
        for shape in Shape.all {
          <button
            type="button"
            aria-pressed={shape == @edited.shape}
            on.click={@edited.shape = shape}
          >
            {shape.label}
          </button>
        }
      </div>
      match @edited.shape {
        :sum => <Addends slots={edit @edited.slots} parts={@parts}/>
        :ratio => {
          <label>
            "Divide"
            <PartChoice
              name="Divide"
              chosen={@edited.slots[0].part}
              on.choose={@edited.slots[0].part = value}
              parts={@parts}
            />
          </label>
          <label>
            "By"
            <PartChoice
              name="By"
              chosen={@edited.slots[1].part}
              on.choose={@edited.slots[1].part = value}
              parts={@parts}
            />
          </label>
          <label>
            "Show as"
            <select value={edit @edited.unit}>
              for unit in Unit.all { <option value={unit.name}>"A {unit.name}"</option> }
            </select>
          </label>
        }
        :growth => <label>
          "Growth of"
          <PartChoice
            name="Growth of"
            chosen={@edited.slots[0].part}
            on.choose={@edited.slots[0].part = value}
            parts={@parts}
          />
        </label>
      }
      <small class="muted">"A part is a line item or a sum, never a ratio or growth."</small>
      <p class="refusal" aria-live="polite">{@problem else ""}</p>
      <footer>
        <button type="button" class="ghost" on.click={on.close()}>"Cancel"</button>
        <button class="primary" disabled={@problem is not none}>"Save the formula"</button>
      </footer>
    </form>
  </dialog.Dialog>
}

view Addends(edit slots: List<Slot>, parts: [Part]) {
  for at, slot in @slots key at {
    <div class="addend">
      <select
        aria-label="Sign of part {at + 1}"
        value={if slot.is_subtracted { 1 } else { 0 }}
        on.change={@slots[at].is_subtracted = value == 1}
      >
        <option value={0}>"Add"</option>
        <option value={1}>"Subtract"</option>
      </select>
      <PartChoice
        name="Part {at + 1}"
        chosen={slot.part}
        on.choose={@slots[at].part = value}
        parts={parts}
      />
      <button
        type="button"
        class="ghost icon"
        aria-label="Remove part {at + 1}"
        disabled={@slots.size <= 2}
        on.click={_ = @slots.remove(at)}
      >
        <Icon name={icons.x}/>
      </button>
    </div>
  }
  <div>
    <button type="button" class="ghost small" on.click={@slots.push(Slot {})}>
      <Icon name={icons.plus}/>"Add a part"
    </button>
  </div>
}

view PartChoice(name: Str, chosen: Part?, parts: [Part], on.choose: Part?) {
  all = saved.work.formulas

  <select
    aria-label={name}
    value={parts.find_where(part => part == chosen)}
    on.change={on.choose(parts.get(value else -1))}
  >
    <option value="">"Choose a part…"</option>
    for kind in Kind.all {
      <optgroup label={if kind == :flow { "Over a period" } else { "Balance at a date" }}>
        for at, part in parts key at {
          if all.kind_of(part) == kind { <option value={at}>{all.name_of(part)}</option> }
        }
      </optgroup>
    }
  </select>
}
