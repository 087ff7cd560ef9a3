// The dialog in which the next game's seats are chosen. It never touches the game in progress.
import widgets/dialog
import ./look { cloth, epithet, ink }
import ./move_button { MoveButton }
import ./pictures { Portrait }
import ./rules/seats { Plan, Role, Seats }
import ./rules/traders { Trader }
import ./wording { fault_text }

table role_label(role: Role) -> Str {
  :person => "Person"
  :rival  => "Rival"
  :shrewd => "Shrewd rival"
}

pub view Seating(last: Seats, on.start: Seats, on.close) {
  var plan = last.plan

  fn start() {
    if Seats.from_plan(@plan) is some(seats) {
      on.start(seats)
    } else if Trader.all.find_where(trader => @plan.fault(trader) is not none) is some(seat) {
      Window.focus("name-{seat}")
    }
  }

  <dialog.AlertDialog class="seating" aria-labelledby="seating-title" on.close={on.close()}>
    <h2 id="seating-title">"Who sits at the market?"</h2>
    <div class="seats">
      for trader in Trader.all key trader.name {
        <Seat trader={trader} plan={edit @plan} on.enter={start()}/>
      }
    </div>
    <footer>
      <button type="button" on.click={on.close()}>"Cancel"</button>
      <MoveButton class="primary" autofocus on.press={start()}>"Start the game"</MoveButton>
    </footer>
  </dialog.AlertDialog>
}

view Seat(trader: Trader, edit plan: Plan, on.enter) {
  live seat = Int(trader)

  <div
    class="seat"
    role="group"
    aria-label="Seat {@seat + 1}"
    style.--cloth={cloth(trader)}
    style.--ink={ink(trader)}
  >
    <Portrait trader={trader}/>
    <div class="sitter">
      if @plan.can_name(trader) {
        <input
          id="name-{@seat}"
          aria-label="Name in seat {@seat + 1}"
          aria-invalid={@plan.fault(trader) is not none}
          aria-describedby="fault-{@seat}"
          autocomplete="off"
          spellcheck="false"
          value={edit @plan.names[@seat]}
          on.keydown.enter.prevent={if not event.repeat { on.enter() }}
        />
      } else {
        <h3>"{@plan.name(trader)} " <small>{epithet(trader, @plan.roles[@seat])}</small></h3>
      }
    </div>
    <div class="roles">
      if trader == :you {
        <p>"Always a person"</p>
      } else {
        for role in Role.all key role.name {
          <label>
            <input
              type="radio"
              name="role-{@seat}"
              value={role.name}
              checked={@plan.roles[@seat] == role}
              on.change={@plan.roles[@seat] = role}
            />
            {role_label(role)}
          </label>
        }
      }
    </div>
    <p class="fault" id="fault-{@seat}" role="alert">
      if @plan.fault(trader) is some(fault) { {fault_text(fault)} }
    </p>
  </div>
}
