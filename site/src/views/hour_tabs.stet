import widgets/tabs
import ../play/game
import ../play/viewport

// Shows one hour at a time, under a row of tabs. Handlers go on the panel, which takes the focus.
pub view HourTabs(children: view(), ...div) {
  live items = List.filled_by(game.hours.size, hour => Int(hour))

  <div class="hour-tabs">
    <tabs.Tabs
      id="hours"
      aria-label="Hour"
      items={@items}
      selected={viewport.hour}
      on.select={viewport.turn_to(value)}
    >
      view label(hour) { {game.hours[hour].label} }
    </tabs.Tabs>
    <tabs.Panel id="hours" ...>children()</tabs.Panel>
  </div>
}
