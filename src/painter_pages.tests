// What painters see and do. cooperative.tests has the data that the figures were worked out from.
import test_tabs { css, in_row }
import server/scenarios { becomes_true }
import ./confirmations { confirm_as }
import ./cooperative { Cooperative }
import ./main { play }
import ./people { invited }

with scenarios, test_tabs

test "a painter sees their own works, with the most worrying first" {
  play(() => {
    tab = Cooperative().mirlande.open_tab("/")
    expect tab.texts(css(".stats dd")) == ["4", "1", "1", "41 days"]
    expect tab.texts(css("h3"))
      == ["La Sirène", "Marché de Jacmel", "Bassin Bleu", "Tap-tap", "Arbre de vie", "Les pêcheurs"]
    expect tab.texts(css("h3 + p")) == [
      "Chez Tante Yaya", "Hôtel Flamboyant", "Hôtel Flamboyant", "Boutique Kolibri",
      "With its painter", "Sold",
    ]
    expect tab.texts(in_row("La Sirène", css(".badge")))
      == ["20 days unseen", "Missing", "Contradiction"]
    expect tab.texts(in_row("La Sirène", css(".by-member dd")))
      == ["Not found", "Jean-Robert Feb 23, 2027"]
    expect tab.texts(in_row("La Sirène", css(".by-venue dd")))
      == ["On the wall", "Wilner Mar 1, 2027"]
    expect tab.texts(in_row("Bassin Bleu", css("dd")))
      == ["None yet", "In storage", "Carline Mar 1, 2027"]
  })
}

test "an open page shows a work going missing" {
  play(() => {
    Cooperative { mirlande, carline, market, .. } = Cooperative()
    tab = mirlande.open_tab("/mine")
    confirm_as(carline, market, :gone)
    confirm_as(carline, market, :on_wall)
    expect becomes_true(15s, () => tab.texts(css(".stats dd")) == ["4", "2", "1", "41 days"])
  })
}

test "a new member is told where to start" {
  play(() => {
    tab = invited("Ann").open_tab("/")
    expect tab.is_visible("Add your first painting, and then say where you've left it.")
  })
}
