// Where a day starts, what it visits and where it sleeps.
import text_search
import widgets/combobox
import ../rules/names { Name }
import ../rules/tour { Day }
import ./edits
import ./session

live all_days = session.tour.days + session.tour.spare
live towns = [session.tour.origin] + @all_days.map(day => day.ends_in)

pub view PlaceFields(day: Day) {
  id = day.id

  <div class="places">
    <PlaceField
      label="Starts in"
      placeholder="Anywhere"
      name={day.starts_in}
      known={@towns}
      on.type={session.change_day(id, it => it.starts_in = value, field: "start {id}")}
      on.pick={session.change_day(id, it => it.starts_in = value, field: "start {id}")}
    />
    <PlaceField
      label="Ends in"
      placeholder="A town"
      name={day.ends_in}
      known={@towns}
      on.type={session.change_day(id, it => it.ends_in = value, field: "end {id}")}
      on.pick={end_in_known_town(id, value)}
    />
    <PlaceField
      label="Hotel"
      placeholder="No overnight stop"
      name={day.hotel}
      known={hotels_in(day.ends_in, id)}
      on.type={session.change_day(id, it => it.hotel = value, field: "hotel {id}")}
      on.pick={session.change_day(id, it => it.hotel = value, field: "hotel {id}")}
    />
    <Visits day={day}/>
  </div>
}

// The hotels that the other days use in a town.
fn hotels_in(town: Name, except_id: Int) -> List<Name> {
  @all_days
    .filter(day => day.id != except_id and day.is_overnight() and day.ends_in.matches(town))
    .map(day => day.hotel)
}

// A night in another town is spent at that town's hotel, if the tour has one.
fn end_in_known_town(id: Int, town: Name) {
  hotels = hotels_in(town, id)
  session.change_day(id, field: "end {id}", make_change: day => {
    day.ends_in = town
    if day.is_overnight() and not hotels.any(hotel => hotel.matches(day.hotel)) {
      day.hotel = hotels.first() else return
    }
  })
}

view PlaceField(
  label: Str,
  placeholder: Str,
  name: Name,
  known: List<Name>,
  on.type: Name,
  on.pick: Name,
) {
  <label>
    {label}
    <combobox.Combobox
      text={name.text}
      options={suggestions(known, name)}
      no_options=""
      placeholder={placeholder}
      on.input={on.type(Name(value))}
      on.pick={on.pick(Name(value))}
    >
      view row(option) { {option} }
    </combobox.Combobox>
  </label>
}

fn suggestions(known: [Name], typed: Name) -> List<Text> {
  var found = List<Name>()
  for name in known {
    is_new = not name.is_blank() and not found.any(other => other.matches(name))
    if is_new and text_search.contains(name.text, typed.text) { found.push(name) }
  }

  found.map(name => name.text)
}

view Visits(day: Day) {
  <div class="visits">
    <label for="visits">"Visits"</label>
    <combobox.MultiSelect
      id="visits"
      placeholder="Add a sight, and press Enter"
      allows_custom={true}
      options={[]}
      no_options=""
      chosen={day.visits.map(visit => combobox.Option { value: visit.text, label: visit.text })}
      on.change={edits.set_visits(day.id, value.map(option => Name(option.label)))}
    />
  </div>
}
