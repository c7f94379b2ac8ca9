// Her season, and the limits that a plan has to keep to. Each change is saved at once.
import locale
import time { Month }
import ../rules/flight { Launch, Minutes }
import ../rules/habits { Habits, Season, max_launches_a_day, max_weeks_in_hand }
import ../state/saved
import ./words

const lengths: List<Minutes> = [10, 15, 20, 30, 45, 60, 90, 120, 180, 240, 300]

pub view HabitsCard() {
  live habits = saved.habits

  <section class="card stack" aria-labelledby="habits-title">
    <h2 id="habits-title">"Your flying"</h2>
    <p class="muted">
      "A plan asks no more of you than this, nor more than {words.duration(@habits.minutes_a_day())} in a day."
      " It may use your flying days before the season, too."
    </p>
    <div class="pair">
      <MonthField
        label="Season opens in"
        month={@habits.season.opens}
        on.pick={set_season(Season { ..@habits.season, opens: value })}
      />
      <MonthField
        label="Closes at the end of"
        month={@habits.season.closes}
        on.pick={set_season(Season { ..@habits.season, closes: value })}
      />
    </div>
    <fieldset class="weekdays">
      <legend>"Days you can fly"</legend>
      for day in 1..=7 {
        <label>
          <input
            type="checkbox"
            checked={@habits.flying_days.has(locale.Weekday(day))}
            on.change={saved.set_habits(@habits.with_flying_day(day, checked))}
          />
          {locale.weekday_name(day, short: true)}
        </label>
      }
    </fieldset>
    <div class="pair">
      <label>
        "Most launches in a day"
        <select
          value={@habits.launches_a_day}
          on.change={saved.set_habits(Habits { ..@habits, launches_a_day: value })}
        >
          for count in 1..=max_launches_a_day { <option value="{count}">"{count}"</option> }
        </select>
      </label>
      <label>
        "Longest flight"
        <select
          value={@habits.longest_flight}
          on.change={saved.set_habits(Habits { ..@habits, longest_flight: value })}
        >
          for minutes in lengths {
            <option value="{minutes}">{words.duration(minutes)}</option>
          }
        </select>
      </label>
      <label>
        "Usual launch"
        <select
          value={@habits.usual_launch}
          on.change={saved.set_habits(Habits { ..@habits, usual_launch: value })}
        >
          for launch in Launch.all { <option value={launch.name}>{launch.label}</option> }
        </select>
      </label>
      <label>
        "Weeks in hand for weather"
        <select
          aria-describedby="weeks-hint"
          value={@habits.weeks_in_hand}
          on.change={saved.set_habits(Habits { ..@habits, weeks_in_hand: value })}
        >
          for weeks in 0..=max_weeks_in_hand { <option value="{weeks}">"{weeks}"</option> }
        </select>
      </label>
    </div>
    <small id="weeks-hint" class="muted">
      "With weeks in hand, a plan flies early enough that each of its days has a fallback that much later. It may take more flights."
    </small>
  </section>
}

fn set_season(season: Season) { saved.set_habits(Habits { ..saved.habits, season }) }

view MonthField(label: Str, month: Month, on.pick: Month) {
  <label>
    {label}
    <select value={month} on.change={on.pick(value)}>
      for choice in 1..=12 {
        <option value="{choice}">{locale.month_name(choice)}</option>
      }
    </select>
  </label>
}
