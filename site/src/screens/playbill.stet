// The first screen, which introduces the cast and offers the three shows.
import icons { Icon }
import widgets/dialog
import ../art/theater { Theater }
import ../motion/poster { poster }
import ../rules/bill { Bill }
import ../saving/history
import ../session
import ./record { Record }

pub view Playbill() {
  var is_record_open = false

  live cast = session.inquiry.play.cast

  <section class="playbill">
    <hgroup>
      <h1>"Witness " <small>"at the"</small> " Puppet Show"</h1>
      <p>
        "Some sausages are about to be stolen, and you will see the whole thing. Or so you’ll think."
      </p>
    </hgroup>
    <div class="booth">
      <Theater
        frame={poster(@cast)}
        label="Four puppets and a crocodile, in a seaside puppet booth"
      />
      <ul class="cast" aria-label="The cast">
        for puppet in @cast { <li>{puppet.title}</li> }
      </ul>
    </div>
    <div class="box-office">
      <fieldset aria-label="Choose a show">
        for bill in Bill.all { <Ticket bill={bill}/> }
      </fieldset>
      <button class="primary big" autofocus on.click={session.raise_curtain()}>
        "Raise the curtain"
      </button>
      if history.casebook.case_count() > 0 {
        <button class="big" aria-haspopup="dialog" on.click={@is_record_open = true}>
          "Your record"
        </button>
      }
    </div>
    <p class="hint">
      "Watch a very short farce. Hear a bystander retell it. Then tell the constable what you saw."
    </p>
  </section>
  if @is_record_open {
    <dialog.Dialog
      class="casebook"
      aria-label="Your record so far"
      on.close={@is_record_open = false}
    >
      <button class="close" on.click={@is_record_open = false}>
        <Icon name={icons.x}/>"Close"
      </button>
      <Record casebook={history.casebook}/>
    </dialog.Dialog>
  }
}

view Ticket(bill: Bill) {
  <label class="ticket">
    <input
      type="radio"
      name="bill"
      aria-label={bill.title}
      checked={session.case.bill == bill}
      on.change={session.choose_bill(bill)}
    />
    <span>
      <strong>{bill.title}</strong>
      <small>"{bill.pace} · {bill.question_count()} questions"</small>
    </span>
  </label>
}
