// One car, and the work on it.
import widgets/relative_time { RelativeTime }
import ../../src/worksheet
import ./layout { Plate, Shell }
import ./take_off_tab { TakeOffTab }

view CarScreen(id: Text) at "/cars/{id}" in Shell {
  live car = await Server.worksheet.of_car(id)

  <title>"{@car.details.plate} · {@car.details.vehicle}"</title>
  <header>
    <hgroup>
      <h1 class="row"><Plate text={@car.details.plate}/>{@car.details.vehicle}</h1>
      <p>"{@car.details.job} · came in " <RelativeTime at={@car.booked_at} is_past={true}/></p>
    </hgroup>
  </header>
  <TakeOffTab car={@car}/>
}
