// A small cooperative for the page's tests. On March 1, when every scene starts, it stands like
// this:
//
//   Venue             Work              Painter      Unseen  A member found   The venue says
//   Chez Tante Yaya   La Sirène         Mirlande     20      nothing          on the wall
//                     Konbit            Jean-Robert  6       it on the wall   on the wall
//   Boutique Kolibri  La Citadelle      Jean-Robert  120
//                     Tap-tap           Mirlande     12      it in storage
//   Hôtel Flamboyant  Marché de Jacmel  Mirlande     41      it on the wall   on the wall
//                     Rara la nuit      Jean-Robert  40      it on the wall   on the wall
//                     Bassin Bleu       Mirlande     25                       in storage
//
// Mirlande also has "Arbre de vie" at home, and has sold "Les pêcheurs" at the hotel, which
// still owes her its whole price of 40,000 gourdes.
import server/scenarios { TestClient }
import ../money { Amount }
import ../painting { Details }
import ../studio
import ../venue { VenueDetails }
import ../venues
import ./acts { confirm_as, hang_work, observe_as, sell }
import ./days { days_ago }
import ./samples { gourdes }
import ./users { invited }

pub data Cooperative {
  mirlande: TestClient,
  jean: TestClient,
  carline: TestClient,  // the hotel's contact
  hotel: Text,
  restaurant: Text,
  sirene: Text,
  market: Text,
}

const hotel_details = VenueDetails {
  name: "Hôtel Flamboyant",
  town: "Jacmel",
  directions: "12, rue du Commerce",
  phone: "+509 5550 0112",
}

const restaurant_details = VenueDetails {
  name: "Chez Tante Yaya",
  kind: :restaurant,
  town: "Pétion-Ville",
}

const shop_details = VenueDetails { name: "Boutique Kolibri", kind: :shop, town: "Cap-Haïtien" }

pub fn Cooperative.new() -> Cooperative {
  (mirlande, jean) = (invited("Mirlande"), invited("Jean-Robert"))
  hotel = jean.send(Server.venues.add(hotel_details))
  restaurant = jean.send(Server.venues.add(restaurant_details))
  shop = jean.send(Server.venues.add(shop_details))
  (carline, wilner) = (invited("Carline", :contact, hotel), invited("Wilner", :contact, restaurant))

  sirene = hang_work(mirlande, canvas("La Sirène", 60_000), restaurant, 50)
  konbit = hang_work(jean, canvas("Konbit", 38_000), restaurant, 50)
  observe_as(mirlande, sirene, :on_wall, days_ago(20))
  observe_as(jean, sirene, :gone, days_ago(6), "There's a mirror where it used to hang.")
  observe_as(jean, konbit, :on_wall, days_ago(6))
  confirm_as(wilner, sirene, :on_wall)
  confirm_as(wilner, konbit, :on_wall)

  _ = hang_work(jean, canvas("La Citadelle", 90_000), shop, 120)
  observe_as(
    jean,
    hang_work(mirlande, canvas("Tap-tap", 22_000), shop, 70),
    :in_storage,
    days_ago(12),
  )

  market = hang_work(mirlande, canvas("Marché de Jacmel", 45_000), hotel, 90)
  rara = hang_work(jean, canvas("Rara la nuit", 52_000), hotel, 60)
  observe_as(jean, market, :on_wall, days_ago(41))
  observe_as(jean, rara, :on_wall, days_ago(40))
  confirm_as(carline, market, :on_wall)
  confirm_as(carline, rara, :on_wall)
  confirm_as(carline, hang_work(mirlande, canvas("Bassin Bleu", 30_000), hotel, 25), :in_storage)

  _ = mirlande.send(Server.studio.add(Details { title: "Arbre de vie" }))
  fishermen = hang_work(mirlande, canvas("Les pêcheurs", 40_000), hotel, 200)
  sell(mirlande, fishermen, gourdes(40_000, 0))
  Cooperative { mirlande, jean, carline, hotel, restaurant, sirene, market }
}

fn canvas(title: Str, price: Amount) -> Details {
  Details { title, medium: "Acrylic on canvas", dimensions: "24 × 30 in", price }
}
