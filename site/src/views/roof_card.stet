// One roof's convention, with the reasons for it, and the controls that overrule it.
import icons { Icon }
import ../cooperative
import ../detect/reason { Finding }
import ../explain
import ../reading/sheet { Sheet }
import ../roof { Choices, Roof }
import ../rules/convention { Edge, Timebase, Unit }
import ../rules/ledger
import ../rules/shift { Shifted }
import ../wording

pub view RoofCard(roof: Roof, on.edit, on.remove) {
  live name = roof.export.name
  live sheet = roof.export.sheet
  live unit = roof.convention().unit

  fn choose(choices: Choices) { cooperative.choose(roof.export.id, choices) }

  <article class="card roof-{roof.export.color}" aria-label={@name}>
    <header>
      <div>
        <h3>{@name}</h3>
        <small class="muted">
          "{@sheet.rows.size.with_commas()} readings, every {wording.length(roof.counted().step)}"
        </small>
        if roof.export.size is some(size) {
          <div><small class="muted">"Size: {wording.roof_size(size)} kW"</small></div>
        }
      </div>
      if cooperative.is_example {
        <button
          class="ghost icon small"
          aria-label="See the export of {@name}"
          title="See the export"
          on.click={on.edit()}
        >
          <Icon name={icons.file_text}/>
        </button>
      } else {
        <button
          class="ghost icon small"
          aria-label="Edit {@name}"
          title="Edit"
          on.click={on.edit()}
        >
          <Icon name={icons.pencil}/>
        </button>
        <button
          class="ghost icon small"
          aria-label="Remove {@name}"
          title="Remove"
          on.click={on.remove()}
        >
          <Icon name={icons.trash}/>
        </button>
      }
    </header>
    <Part
      title="Unit"
      roof={@name}
      finding={roof.suggestion.unit}
      chosen={roof.choices.unit}
      options={Unit.all.map(it => (it, it.label()))}
      on.choose={choose(Choices { ..roof.choices, unit: value })}
    />
    <Part
      title="Clock"
      roof={@name}
      finding={roof.suggestion.timebase}
      chosen={roof.choices.timebase}
      options={Timebase.all.map(it => (it, clock_label(it, @sheet)))}
      on.choose={choose(Choices { ..roof.choices, timebase: value })}
    />
    if not @unit.is_total {
      <Part
        title="Stamp"
        roof={@name}
        finding={roof.suggestion.edge}
        chosen={roof.choices.edge}
        options={Edge.all.map(it => (it, Text(it.label)))}
        on.choose={choose(Choices { ..roof.choices, edge: value })}
      />
    }
    <footer>
      <label>
        <input
          type="checkbox"
          aria-label="Later lines correct earlier ones for {@name}"
          checked={roof.choices.later_lines_correct}
          on.change={choose(Choices { ..roof.choices, later_lines_correct: checked })}
        />
        "Later lines correct earlier ones"
      </label>
      match roof.standing {
        :shifted(shifted) => <Ledger roof={roof} shifted={shifted}/>
        :held_back(clash) => <p class="alert danger" role="alert">
          "Held back. {explain.clash(clash, roof)}"
        </p>
      }
      if roof.corrections is some(found)
          and explain.corrected_lines(found.corrected) is some(note) {
        <small class="note">{note}</small>
      }
      if not @sheet.skipped_lines.is_empty() {
        <small class="note">{explain.skipped_lines(@sheet.skipped_lines)}</small>
      }
    </footer>
  </article>
}

fn clock_label(timebase: Timebase, sheet: Sheet) -> Text {
  if timebase == :universal and sheet.has_offsets() { "As its stamps say" } else { timebase.label }
}

// One of the three parts of a convention. `on.choose` is given none to go back to the suggestion.
view Part<T: Equal + Copy + Owned>(
  title: Str,
  roof: Str,
  finding: Finding<T>,
  chosen: T?,
  options: List<(T, Text)>,
  on.choose: T?,
) {
  live shown = options.find_where(option => option.0 == (chosen else finding.choice)) else 0

  <div class="part">
    <div class="row">
      <strong>{title}</strong>
      if chosen is not none {
        <span class="badge end">"Your choice"</span>
      } else if finding.is_guess {
        <span class="badge warning end">"A guess"</span>
      } else {
        <span class="badge success end">"Suggested"</span>
      }
    </div>
    <select aria-label="{title} of {roof}" value={@shown} on.change={on.choose(options[value].0)}>
      for at, option in options key at { <option value={at}>{option.1}</option> }
    </select>
    <small class="why">
      if chosen is some(choice) and choice != finding.choice {
        "The page suggests “{options.first_where(option => option.0 == finding.choice)?.1 else ""}”. "
        <button
          class="link"
          aria-label="Use the suggested {title.lower_ascii()} of {roof}"
          on.click={on.choose(none)}
        >
          "Use that"
        </button>
      } else {
        "{finding.reasons.map(explain.reason).join(" ")} "
        if chosen is none and finding.is_guess {
          <button
            class="link"
            aria-label="Confirm the {title.lower_ascii()} of {roof}"
            on.click={on.choose(finding.choice)}
          >
            "Confirm"
          </button>
        }
      }
    </small>
  </div>
}

// The two sums are made separately, from the export's rows and from the table, for the treasurer to
// compare. A running total's sum in the table has two parts, so its tick is beside the export's.
view Ledger(roof: Roof, shifted: Shifted) {
  live unit = roof.convention().unit
  live in_export = if @unit.is_total {
    ledger.rise_in_export(roof.counted(), @unit)
  } else {
    ledger.energy_in_export(roof.counted(), shifted, @unit)
  }

  live holding = cooperative.on_timeline(roof.export.id)
  live agrees = @holding?.energy() == @in_export
  live left_out = shifted.left_out.size + (roof.corrections?.copies.size else 0)

  <dl>
    <Sum label="In the export" energy={@in_export} has_tick={@agrees and @unit.is_total}/>
    if @holding is some(held) {
      if held.unplaced is some(unplaced) {
        <Sum label="In quarter hours" energy={held.in_quarter_hours}/>
        <Sum label="Unplaced" energy={unplaced}/>
      } else {
        <Sum label="Resampled" energy={held.in_quarter_hours} has_tick={@agrees}/>
      }
    }
  </dl>
  if @left_out > 0 {
    idle = if @unit.is_total { "no rise" } else { "a zero" }
    <small class="note">
      "Left out: {@left_out.with_noun("line", "lines")} with an exact copy, or {idle} in the skipped hour."
    </small>
  }
}

view Sum(label: Str, energy: Int, has_tick: Bool = false) {
  <dt>{label}</dt>
  <dd>
    if has_tick { <Icon name={icons.check}/> }
    "{wording.full_watt_hours(energy)} Wh"
  </dd>
}
