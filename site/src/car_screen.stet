// One car, and the work on it.
import router
import widgets/tabs
import ../../src/worksheet
import ./car_header { CarHeader, Figures }
import ./history_lists { HistoryTab }
import ./layout { Shell }
import ./map_tab { MapTab }
import ./piece_dialog { PieceDialog }
import ./put_back_tab { PutBackTab }
import ./take_off_tab { TakeOffTab }
import ./trays_tab { TraysTab }

table Tab  | label: Str {
  take_off | "Take off"
  put_back | "Put back"
  trays    | "Trays"
  map      | "Map"
  history  | "History"
}

view CarScreen(id: Text, edit tab: Tab? = none, piece: Int? = none) at "/cars/{id}" in Shell {
  live car = await Server.worksheet.of_car(id)
  live shown: Tab = @tab else if @car.stage is :teardown { :take_off } else { :put_back }

  fn close_piece() {
    if @tab is some(chosen) {
      router.return_to("/cars/{id}?tab={chosen.name}")
    } else {
      router.return_to("/cars/{id}")
    }
  }

  <title>"{@car.details.plate} · {@car.details.vehicle}"</title>
  <CarHeader car={@car}/>
  <Figures car={@car}/>
  <tabs.Tabs id="work" aria-label="Work" items={Tab.all} selected={@shown} on.select={@tab = value}>
    view label(item) { {item.label} }
  </tabs.Tabs>
  <tabs.Panel id="work" class="stack panel">
    match @shown {
      :take_off => <TakeOffTab car={@car}/>
      :put_back => <PutBackTab car={@car}/>
      :trays => <TraysTab car={@car}/>
      :map => <MapTab car={@car}/>
      :history => <HistoryTab car_id={id}/>
    }
  </tabs.Panel>
  if @car.pieces.first_where(it => it.number == piece) is some(open) {
    <PieceDialog key={open.number} car={@car} piece={open} on.close={close_piece()}/>
  }
}
