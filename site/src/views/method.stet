import ../rules/movements { Kind }

table meaning(kind: Kind) -> Str {
  :new             => "A customer signs who had no contract in any earlier month, apart from free ones that saw no month's end."
  :returned        => "A former customer signs again, on any plan, after being away at a month's end. A contract that had a price makes a former customer, however short it was."
  :upgraded        => "A customer pays more: for a higher plan or more seats, or as a discount or pause ends."
  :transferred_in  => "Revenue that a customer brings into a chosen plan from another plan."
  :transferred_out => "Revenue that a customer takes from a chosen plan to another plan."
  :downgraded      => "A customer stays, but pays less. A pause is a downgrade to nothing."
  :canceled        => "A contract ends, and the customer has no other."
}

pub view Method() {
  <div class="method">
    <dl>
      for kind in Kind.all {
        <dt class="keyed kind-{kind.name}">{kind.label}</dt>
        <dd>{meaning(kind)}</dd>
      }
    </dl>
    <dl>
      <dt>"Monthly recurring revenue (MRR)"</dt>
      <dd>
        "A contract's bill, less its discount, spread over the months that it pays for and "
        "rounded once to the cent. One-time fees are never part of it."
      </dd>
      <dt>"Dates"</dt>
      <dd>
        "First and Last are the first and the last day that a contract is in force. A month means "
        "its first day in First, and its last day in Last. A contract counts in just the months on "
        "whose last day it's in force, and nothing is prorated. Whether it replaces another goes by "
        "those months too. One that sees no month's end, such as a two-week trial, has no revenue "
        "and no movement of its own. But if its Price is above $0, a start in any later month is "
        "Returned. A fee belongs to the month of its date, and makes nobody a former customer."
      </dd>
      <dt>"A change of plan"</dt>
      <dd>
        "The lower of the two prices is transferred. Any rise is an upgrade on the new plan, and "
        "any fall is a downgrade on the old one. Choose a plan to see its transfers."
      </dd>
      <dt>"Choosing a movement"</dt>
      <dd>
        "This picks the customers who had one in the period. Their other movements stay in view, "
        "so the books still balance. A movement and a plan together pick those who had that "
        "movement on that plan, so a plan's figure in the sidebar can change when it's clicked."
      </dd>
      <dt>"Revenue kept"</dt>
      <dd>
        "What the opening customers pay at the close, on any plan, as a share of what they paid at "
        "the opening. The gross share counts nobody for more than they paid then. Someone who was "
        "paused at the opening adds to neither share."
      </dd>
    </dl>
  </div>
}
