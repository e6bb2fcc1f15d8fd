import widgets/menus
import ../../src/seasons

// Chooses the season that a screen shows, where none means the open one. It isn't drawn until a
// club has had two.
pub view SeasonPicker(club_id: Str, edit season: Int?) {
  live loaded = Server.seasons.list(club_id)

  all = @loaded else return
  [open, _, ..] = all else return
  shown = all.first_where(it => it.number == @season) else open

  <menus.Select aria-label="Season" class="season-picker" popup_class="season-choices">
    view label() { <span class="name">{shown.settings.name}</span> }
    for choice in all {
      <menus.Option
        selected={choice.number == shown.number}
        on.click={@season = if choice.number == open.number { none } else { some(choice.number) }}
      >
        {choice.settings.name}
      </menus.Option>
    }
  </menus.Select>
}
