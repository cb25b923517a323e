import ./names
import ./parser

test "an order that's put into words reads back as the same order" (
  sneezers: List<Body>,
  order: Order,
) {
  var house = Household()
  for sneezer in sneezers { house.sneeze(sneezer) }
  command = parser.parse(spoken(house, order))
  match order {
    :wait => expect command == :bare(:wait)
    :let_in => expect command == :bare(:ready)
    :show_out => expect command == :bare(:goodbye)
    else => expect command is :order(draft) and names.resolve(house, draft) == order
  }
}
