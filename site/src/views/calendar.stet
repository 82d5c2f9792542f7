// The table of each organ's growth days, with the heat that it took on each.
import fields
import extra/data_table
import ../game
import ../rules/body { adjective }
import ../rules/egg { days_to_hatch }
import ../rules/organs { Grade, Organ, grade_for }
import ./emblem { Emblem }

data Row { organ: Organ }
Row is fields.Fields

pub view Calendar() {
  live rows =
    Organ.all.sorted_by(organ => game.egg.calendar.of(organ).first).map(organ => Row { organ })
  live columns = [
    data_table.column("organ", "Organ", sortable: false),
    data_table.column("days", "Growth days", has_data: false),
    data_table.column("total", "So far", has_data: false),
  ]
  live table = data_table.table(@rows, row => row.organ.name, @columns)

  <data_table.Table table={@table} label="Growth calendar" cards={false} class="calendar">
    view header(_, column) {
      <th scope="col">
        if column.field == "days" { <DayNumbers/> } else { {column.label} }
      </th>
    }
    view cell(row, field) {
      match field {
        "organ" => <span class="organ"><Emblem organ={row.organ}/>{row.organ.title}</span>
        "days" => <GrowthDays organ={row.organ}/>
        else => <Total organ={row.organ}/>
      }
    }
  </data_table.Table>
  <p class="legend">
    for grade in Grade.all {
      <span><b>{grade.heat_range().label()}</b>" {adjective(:tail, grade)}"</span>
    }
  </p>
}

view DayNumbers() {
  <span class="days" role="img" aria-label="Growth days">
    for day in 1..=days_to_hatch { <span class.today={day == game.egg.day()}>"{day}"</span> }
  </span>
}

view GrowthDays(organ: Organ) {
  live days = game.egg.calendar.of(organ)

  <span class="days days-{organ.name}" role="img" aria-label="Days {@days.first} to {@days.last}">
    for day in 1..=days_to_hatch {
      heat = game.egg.intake_on(organ, day)
      <span
        class.growing={@days.has(day)}
        class.fed={heat > 0}
        class.today={day == game.egg.day()}
        class.past={day < game.egg.day()}
      >
        if heat > 0 { "{heat}" }
      </span>
    }
  </span>
}

view Total(organ: Organ) {
  live heat = game.egg.heat(organ)

  <span class="total"><b>"{@heat}"</b>" {adjective(organ, grade_for(@heat))}"</span>
}
