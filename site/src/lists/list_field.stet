import uploads
import ../county
import ../reading/meanings { Meanings }
import ../reading/paste { Reading, Remark, read_list }
import ../reading/sheet { places_choices, status_question }
import ../reading/status_column { Picks, StatusPick, StatusQuestion }
import ../reading/statuses { lasting_meanings, statuses_in }
import ../rules/row_ids { Source }
import ../rules/rows { Row }
import ../wording { count_of }
import ./notes { not_overruled }
import ./status_list { StatusList }

type Attempt = readable(Reading) | unreadable(Text)

fn attempt(source: Source, text: Str, picks: Picks, meanings: Meanings) -> Attempt {
  lasting = lasting_meanings(meanings, text, picks)
  :readable(read_list(source, text, county.today, picks: picks, meanings: lasting) catch problem {
    return :unreadable(problem.why)
  })
}

table example_text(source: Source) -> Str {
  :plan   => "Name, Address, Capacity\nElm High School, 12 Elm Street, 600"
  :survey => "Name, Room, Address, Cots, Status\nElm HS, Gym, 12 Elm St, 310, OK\nElm HS, Cafeteria, 12 Elm St, , Not visited"
}

// A box to paste one list into, which says at once how that was read. Only the survey's
// has a use for `status_pick`, `meanings` or `recorded`, the rows that would have a record.
pub view ListField(
  source: Source,
  edit text: Text,
  edit pick: Text?,
  edit status_pick: StatusPick?,
  edit meanings: Meanings,
  recorded: List<Row> = [],
) {
  var is_file_unreadable = false
  live choices = places_choices(@text)
  live picks = Picks { places: @pick, status: if source == :survey { @status_pick } else { none } }
  live outcome = attempt(source, @text, @picks, if source == :survey { @meanings } else { Map() })

  action open_file(file: File) {
    queue if running

    contents = await Files.read_text(file)
    @is_file_unreadable = contents is none
    @text = contents else return
  }

  <div class="list-field {source.name}">
    <div class="row">
      <h3>{source.title}</h3>
      <uploads.FileButton
        class="ghost small end"
        aria-label="Open a file for the {source.name}"
        accept=".csv,.tsv,.txt"
        multiple={false}
        on.files={for file in value { open_file(file) }}
      >
        "Open a file"
      </uploads.FileButton>
    </div>
    <textarea
      aria-label={source.title}
      placeholder={example_text(source)}
      spellcheck="false"
      value={edit @text}
      on.input={@is_file_unreadable = false}
    ></textarea>
    if @is_file_unreadable {
      <p class="danger" role="alert">
        "That file isn’t UTF-8 text. Copy its cells and paste them instead."
      </p>
    }
    if @choices.size > 1 {
      <fieldset class="choices">
        <legend>"Which column holds the {source.name}’s places?"</legend>
        for choice in @choices {
          <label>
            <input
              type="radio"
              name="places-{source.name}"
              checked={@pick == choice}
              on.change={@pick = choice}
            />
            {choice}
          </label>
        }
      </fieldset>
    }
    if source == :survey {
      <StatusChoices question={status_question(@text, @picks)} on.pick={@status_pick = value}/>
    }
    match @outcome {
      :readable(reading) => <Receipt
        reading={reading}
        remarks={not_overruled(reading.remarks, source, recorded)}
      />
      :unreadable(why) => <p class={if @text.is_blank() { "muted" } else { "danger" }}>
        {why}
      </p>
    }
    if source == :survey and @outcome is :readable(reading) {
      <StatusList
        statuses={statuses_in(@text, @picks, rows: reading.rows)}
        meanings={edit @meanings}
      />
    }
  </div>
}

view StatusChoices(question: StatusQuestion, on.pick: StatusPick) {
  if not question.choices.is_empty() {
    <fieldset class="choices">
      <legend>"Which column holds the survey’s status?"</legend>
      for i, answer in question.answers() key i {
        <label>
          <input
            type="radio"
            name="status-column"
            checked={question.pick == answer}
            on.change={on.pick(answer)}
          />
          if answer is :column(label) { {label} } else { "None of these" }
        </label>
      }
    </fieldset>
  }
}

view Receipt(reading: Reading, remarks: [Remark]) {
  places = reading.rows.sum(row => row.promised() + row.counted())

  <p>
    <b>"{count_of(reading.rows.size, "row")}, {count_of(places, "place")}."</b>
    " Columns used: {reading.headings.join(", ")}."
  </p>
  <Remarks remarks={remarks}/>
}

pub view Remarks(remarks: [Remark], prefix: Str = "Line") {
  <ul class="remarks">
    for i, remark in remarks key i { <li><b>"{prefix} {remark.line}."</b> " {remark.text}"</li> }
  </ul>
}
