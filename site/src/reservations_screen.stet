// The offcuts that a customer has reserved.
import icons { Icon }
import ../../src/reservations { TicketDetails }
import ./drawing { LayoutThumbnail }
import ./frame { Shell }

view ReservationsScreen() at "/reservations" in Shell {
  live held = await Server.reservations.mine()

  <title>"My reservations"</title>
  <header>
    <hgroup>
      <h1>"My reservations"</h1>
      <p>"Ask for each by its number at the cutting counter."</p>
    </hgroup>
  </header>
  if @held.is_empty() {
    <div class="empty">
      <Icon name={icons.bookmark}/>
      <p>"You haven't reserved anything. Open one of your lists to see the offcuts that fit it."</p>
      <a class="button" href="/lists">"Go to my lists"</a>
    </div>
  }
  <ul class="cards">
    for details in @held key details.ticket.number { <TicketTile details={details}/> }
  </ul>
}

pub view TicketTile(details: TicketDetails, is_sideways: Bool = false) {
  live number = details.ticket.number
  live layout = details.ticket.layout

  <li class="card tile ticket" class.sideways={is_sideways}>
    <LayoutThumbnail layout={@layout}/>
    <div class="about">
      <div class="row">
        <h3><a class="covers-tile" href="/reservations/{@number}">"Offcut #{@number}"</a></h3>
        <span class="badge end" class.primary={details.stage is not :collected(_)}>
          {details.stage.label()}
        </span>
      </div>
      <p class="muted">{@layout.sheet.size_label()}</p>
      <p class="muted">{@layout.sheet.stock.label()}</p>
      <p class="holds">
        "{@layout.placements.size.with_noun("piece", "pieces")} of {details.own_list?.name else "a list"}"
      </p>
      if details.wider_blade is not none { <p class="warning">"The saw's blade has changed."</p> }
    </div>
  </li>
}
