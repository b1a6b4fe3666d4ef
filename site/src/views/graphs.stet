// A graph of the reports from each beach that has been watched.
import icons { Icon }
import ../evidence { Counts, counts_at }
import ../play
import ../rules/calendar { Day, date_of }
import ../rules/currents { Place }
import ../rules/verdict { search_days }
import ./axes { Dates, first_day, height_of, top_for }
import ./theories

// After the guess this stays put, while the replay has a date of its own.
live today = play.game.mystery.day()
live dates = Dates(@today)

pub view Graphs() {
  // They're in the order that they were first watched, so a graph never changes places.
  live beaches = Set.of(
    play.game.mystery.reports.map(report => report.beach) + play.game.mystery.watchers.beaches
  )

  // Every graph reads the same day, which is the latest until one is picked.
  var picked: Day? = none

  if @beaches.is_empty() { return }

  <section class="graphs">
    <h2>"Ducks each day"</h2>
    <p class="key">
      <span><i class="counted"></i>"Reports"</span>
      if theories.overlaid is some(k) { <span><i class="predicted"></i>"Theory {k + 1}"</span> }
      <span><i class="watched"></i>"No ducks"</span>
      <span><i class="unwatched"></i>"Unwatched"</span>
    </p>
    for beach in @beaches {
      <Graph beach={beach} day={@picked else @dates.latest} on.pick={@picked = value}/>
    }
  </section>
}

view Graph(beach: Place, day: Day, on.pick: Day) {
  live name = play.game.ocean.name_of(beach)
  live counted = counts_at(beach, play.game.mystery.reports)
  live predicted = predicted_at(beach)
  live top = top_for(max(@counted?.busiest()?.ducks else 0, @predicted?.busiest()?.ducks else 0))
  live reading = reading_of(day, @counted, @predicted)

  fn pick_at(share: F64) { on.pick(@dates.day_at(share)) }

  fn step(days: Int) { on.pick(@dates.step(day, days)) }

  <figure class="graph" aria-label={@name}>
    <figcaption>{@name}</figcaption>
    <div
      class="plot"
      role="slider"
      tabindex="0"
      aria-label="Day at {@name}"
      aria-valuemin={first_day}
      aria-valuemax={@dates.latest}
      aria-valuenow={day}
      aria-valuetext={@reading}
      on.pointerdown={pick_at(event.x / event.width)}
      on.pointermove={pick_at(event.x / event.width)}
      on.keydown={
        step(days_for(event.key) else return)
        event.prevent_default()
      }
    >
      <div class="unwatched" style.width="{@dates.percent_at(F64(@today + 1))}%"></div>
      <svg viewBox="{first_day} 0 {@dates.span} 100" preserveAspectRatio="none" aria-hidden="true">
        if @counted is some(counted) {
          <path
            class="watched"
            d={counted.days.map(report => "M{report.day} 0h1v100h-1z").join("")}
          />
          for report in counted.days key report.day {
            height = height_of(report.ducks, @top)
            <rect class="counted" x={report.day} y={100.0 - height} width="1" height={height}/>
          }
        }
        if @predicted is some(predicted) {
          <path class="predicted" d={bars_of(predicted, @top)}/>
          <path class="outline" d={outline_of(predicted, @top)}/>
        }
      </svg>
      <div class="scale">
        <span>"{@top.with_commas()} ducks"</span>
        <span>{(@top / 2).with_commas()}</span>
        <span>"0"</span>
      </div>
      <i class="cursor" style.left="{@dates.percent_at(F64(day) + 0.5)}%"></i>
    </div>
    <div class="dates">
      for tick in @dates.ticks() {
        <span style.left="{@dates.percent_at(F64(tick) + 0.5)}%">{axes.label_of(tick)}</span>
      }
    </div>
    // A day can be narrower than a finger, so these step to the exact one.
    <div class="reading">
      <button class="small icon" aria-label="Day before at {@name}" on.click={step(-1)}>
        <Icon name={icons.chevron_left}/>
      </button>
      <p>{@reading}</p>
      <button class="small icon" aria-label="Day after at {@name}" on.click={step(1)}>
        <Icon name={icons.chevron_right}/>
      </button>
    </div>
    if @counted is some(counted) {
      <p class="total"><i class="counted"></i>"Reports: {summary_of(counted)}"</p>
      if @predicted is some(predicted) and theories.overlaid is some(k) {
        <p class="total"><i class="predicted"></i>"Theory {k + 1}: {summary_of(predicted)}"</p>
        <p class="timing">{timing_of(predicted, counted)}</p>
      }
    }
  </figure>
}

fn predicted_at(beach: Place) -> Counts? {
  counts_at(beach, play.game.theories[try theories.overlaid].predictions)
}

// These are a slider's usual keys.
table days_for(key: Str) -> Int? {
  "ArrowLeft" or "ArrowDown" => -1
  "ArrowRight" or "ArrowUp"  => 1
  "PageDown"                 => -10
  "PageUp"                   => 10
  "Home"                     => -search_days
  "End"                      => search_days
  else                       => none
}

fn bars_of(counts: Counts, top: Int) -> Text {
  counts.days.map(report => "M{report.day} 100v{-height_of(report.ducks, top)}h1V100z").join("")
}

// It runs along the tops of the bars, and breaks off while the beach is unwatched.
fn outline_of(counts: Counts, top: Int) -> Text {
  var path = ""
  for k, report in counts.days {
    is_joined = k > 0 and counts.days[k - 1].day + 1 == report.day
    path.add(
      "{if is_joined { "L" } else { "M" }}{report.day} {100.0 - height_of(report.ducks, top)}h1"
    )
  }

  path
}

fn reading_of(day: Day, counted: Counts?, predicted: Counts?) -> Text {
  if counted is none { return "No reports yet" }
  ducks = counted?.on_day(day) else return "{date_of(day)}: unwatched"
  reading = "{date_of(day)}: {ducks.with_commas()} counted"
  foretold = predicted?.on_day(day) else return reading
  "{reading}, {foretold.with_commas()} predicted"
}

fn summary_of(counts: Counts) -> Text {
  total = counts.total().with_commas()
  busiest = counts.busiest() else return "{total}, with no busiest day"
  "{total}, busiest {date_of(busiest.day)} ({busiest.ducks.with_commas()})"
}

fn timing_of(predicted: Counts, counted: Counts) -> Text {
  match (predicted.landmarks(), counted.landmarks()) {
    (some(ours), some(theirs)) => "First ducks {lag(ours.first - theirs.first)}, busiest day {lag(ours.busiest - theirs.busiest)}"
    (some(_), none) => "It predicts ducks, but none were counted"
    (none, some(_)) => "It predicts none of these ducks"
    (none, none) => "No ducks, just as it predicts"
  }
}

fn lag(days: Int) -> Text {
  if days == 0 { return "on time" }
  "{days.abs().with_noun("day", "days")} {if days < 0 { "early" } else { "late" }}"
}
