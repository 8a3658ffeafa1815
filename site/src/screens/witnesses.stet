// The row of five witnesses, from which a chapter's narrator is picked.
import widgets/tabs
import ../art/people { Portrait }
import ../rules/story { Person }
import ../rules/village { Village }

pub view Witnesses(village: Village, selected: Person, on.select: Person) {
  live loyalty = village.loyalty(selected)

  <div class="witnesses">
    <tabs.Tabs
      id="narrators"
      aria-label="Who tells this chapter?"
      items={Person.all}
      selected={selected}
      on.select={on.select(value)}
    >
      view label(person) {
        <span class="witness person-{person.name}">
          <Portrait person={person}/>
          <b>{person.first_name}</b>
          <small>" the {person.trade}"</small>
        </span>
      }
    </tabs.Tabs>
    <p class="loyalties">
      <Name person={selected}/>
      " is fond of "
      <Name person={@loyalty.loves}/>
      ", and can’t abide "
      <Name person={@loyalty.resents}/>"."
    </p>
  </div>
}

view Name(person: Person) { <b class="person-{person.name}">{person.first_name}</b> }
