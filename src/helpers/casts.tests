// The situations that many scenes begin from. cooperative.tests has a larger one.
import server/scenarios { TestClient }
import ./acts { add_venue, confirm_as, correct_venue, hang, observe_as, sell, settle_as }
import ./days { march, skip_to_march }
import ./samples { dollars, gourdes, sold_for }
import ./users { invited }

// Ann has left "Market" at the hotel, whose contact is Hal.
pub data Cast { ann: TestClient, hal: TestClient, hotel: Text, market: Text }

pub fn market_at_hotel(days_there: Int = 10) -> Cast {
  ann = invited("Ann")
  hotel = add_venue(ann, "Hotel")
  market = hang(ann, "Market", hotel, days_there)
  Cast { ann, hal: invited("Hal", :contact, hotel), hotel, market }
}

// The work was left on March 1, and the hotel said on March 5 that it's gone.
pub fn closed_on_march_6() -> Cast {
  cast = market_at_hotel(days_there: 0)
  skip_to_march(5)
  confirm_as(cast.hal, cast.market, :gone)
  skip_to_march(6)
  settle_as(cast.ann, cast.market, :accounted_for)
  cast
}

// On March 10 the shop's work has 60 days unseen, and the hotel says that Market is sold. Ann left
// it there on March 1, and Bo saw it on March 4.
pub fn reported_sold_on_march_10() -> (Cast, TestClient) {
  (cast, bo) = (market_at_hotel(days_there: 0), invited("Bo"))
  _ = hang(cast.ann, "Harbor", add_venue(cast.ann, "Shop"), 51)
  skip_to_march(10)
  observe_as(bo, cast.market, :on_wall, march(4))
  confirm_as(cast.hal, cast.market, sold_for(15_005))
  (cast, bo)
}

// The hotel owes Ann 10,504 gourdes for Market.
pub fn sold_at_hotel() -> Cast {
  cast = market_at_hotel()
  sell(cast.ann, cast.market, gourdes(15_005, 30))
  cast
}

// The hotel's commission is 30%, and it owes Ann 7,000 gourdes for Market.
pub fn sold_for_10_000() -> Cast {
  cast = market_at_hotel()
  _ = correct_venue(cast.ann, cast.hotel, it => it.commission = 30)
  sell(cast.ann, cast.market, gourdes(10_000, 30))
  cast
}

// On March 12 the hotel has three unpaid sales, which weren't made in the order of their titles, or
// of when their works were added. Returns Bo too.
pub fn three_sales() -> (Cast, TestClient) {
  (cast, bo) = (market_at_hotel(), invited("Bo"))
  (drums, rara) = (hang(bo, "Drums", cast.hotel, 1), hang(cast.ann, "Rara", cast.hotel, 1))
  skip_to_march(2)
  sell(cast.ann, rara, gourdes(10_000, 30), "The manager is slow")
  skip_to_march(3)
  sell(bo, drums, gourdes(999, 10))
  skip_to_march(4)
  sell(cast.ann, cast.market, dollars(300, 30))
  skip_to_march(12)
  (cast, bo)
}
