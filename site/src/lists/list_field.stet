import uploads
import ../county
import ../reading/meanings { Meanings }
import ../reading/paste { Reading, Remark, read_list }
import ../reading/sheet { places_choices, status_question }
import ../reading/status_column { Picks, StatusPick, StatusQuestion }
import ../reading/statuses { lasting_meanings, statuses_in }
import ../rules/row_ids { Source }
import ../rules/rows { Row }
import ../wording { count_of }
import ./notes { not_overruled }
import ./status_list { StatusList }

type Attempt = readable(Reading) | unreadable(Text)

fn attempt(source: Source, text: Str, picks: Picks, meanings: Meanings = Map()) -> Attempt {
  lasting = lasting_meanings(meanings, text, picks)
  :readable(read_list(source, text, county.today, picks: picks, meanings: lasting) catch problem {
    return :unreadable(problem.why)
  })
}

table example_text(source: Source) -> Str {
  :plan   => "Name, Address, Capacity\nElm High School, 12 Elm Street, 600"
  :survey => "Name, Room, Address, Cots, Status\nElm HS, Gym, 12 Elm St, 310, OK\nElm HS, Cafeteria, 12 Elm St, , Not visited"
}

pub view PlanField(edit text: Text, edit picks: Picks) {
  live outcome = attempt(:plan, @text, @picks)

  <ListField source={:plan} text={edit @text} places={edit @picks.places}>
    <Outcome source={:plan} outcome={@outcome} is_blank={@text.is_blank()}/>
  </ListField>
}

// `recorded` has the rows that would have a record.
pub view SurveyField(edit text: Text, edit picks: Picks, edit meanings: Meanings, recorded: [Row]) {
  live outcome = attempt(:survey, @text, @picks, meanings: @meanings)

  <ListField source={:survey} text={edit @text} places={edit @picks.places}>
    <StatusChoices question={status_question(@text, @picks)} on.pick={@picks.status = value}/>
    <Outcome source={:survey} outcome={@outcome} is_blank={@text.is_blank()} recorded={recorded}/>
    if @outcome is :readable(reading) {
      <StatusList
        statuses={statuses_in(@text, @picks, rows: reading.rows)}
        meanings={edit @meanings}
      />
    }
  </ListField>
}

// A box to paste one list into, with any choice of the column that holds its places.
view ListField(source: Source, edit text: Text, edit places: Text?, children: view()) {
  var is_file_unreadable = false
  live choices = places_choices(@text)

  action open_file(file: File) {
    queue if running

    contents = await Files.read_text(file)
    @is_file_unreadable = contents is none
    @text = contents else return
  }

  <div class="list-field {source.name}">
    <div class="row">
      <h3>{source.title}</h3>
      <uploads.FileButton
        class="ghost small end"
        aria-label="Open a file for the {source.name}"
        accept=".csv,.tsv,.txt"
        multiple={false}
        on.files={for file in value { open_file(file) }}
      >
        "Open a file"
      </uploads.FileButton>
    </div>
    <textarea
      aria-label={source.title}
      placeholder={example_text(source)}
      spellcheck="false"
      value={edit @text}
      on.input={@is_file_unreadable = false}
    ></textarea>
    if @is_file_unreadable {
      <p class="danger" role="alert">
        "That file isn’t UTF-8 text. Copy its cells and paste them instead."
      </p>
    }
    if @choices.size > 1 {
      <ColumnChoices
        name="places-{source.name}"
        legend="Which column holds the {source.name}’s places?"
        labels={@choices}
        chosen={@choices.find_where(choice => choice == @places)}
        on.choose={@places = @choices[value]}
      />
    }
    children()
  </div>
}

view StatusChoices(question: StatusQuestion, on.pick: StatusPick) {
  live answers = question.answers()

  if not question.choices.is_empty() {
    <ColumnChoices
      name="status-column"
      legend="Which column holds the survey’s status?"
      labels={@answers.map(answer => if answer is :column(label) {
        label
      } else {
        "None of these"
      })}
      chosen={@answers.find_where(answer => answer == question.pick)}
      on.choose={on.pick(@answers[value])}
    />
  }
}

// A choice is known by its position, since a column could even be headed "None of these".
view ColumnChoices(name: HtmlName, legend: Str, labels: [Text], chosen: Size?, on.choose: Size) {
  <fieldset class="choices">
    <legend>{legend}</legend>
    for at, label in labels key at {
      <label>
        <input type="radio" name={name} checked={chosen == at} on.change={on.choose(at)}/>
        {label}
      </label>
    }
  </fieldset>
}

// Says at once how the list was read, or why it can't be.
view Outcome(source: Source, outcome: Attempt, is_blank: Bool, recorded: [Row] = []) {
  match outcome {
    :readable(reading) => <Receipt
      reading={reading}
      remarks={not_overruled(reading.remarks, source, recorded)}
    />
    :unreadable(why) => <p class={if is_blank { "muted" } else { "danger" }}>
      {why}
    </p>
  }
}

view Receipt(reading: Reading, remarks: [Remark]) {
  places = reading.rows.sum(row => row.promised() + row.counted())

  <p>
    <b>"{count_of(reading.rows.size, "row")}, {count_of(places, "place")}."</b>
    " Columns used: {reading.headings.join(", ")}."
  </p>
  <Remarks remarks={remarks}/>
}

pub view Remarks(remarks: [Remark], prefix: Str = "Line") {
  <ul class="remarks">
    for i, remark in remarks key i { <li><b>"{prefix} {remark.line}."</b> " {remark.text}"</li> }
  </ul>
}
