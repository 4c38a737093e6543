// A painter's own works, starting with those that should worry them most.
import icons { Icon }
import messages { translate }
import ../../src/debts
import ../../src/works { ShownWork }
import ./flag_parts { FlagFigures }
import ./layout { Shell }
import ./painting_forms { NewPaintingDialog }
import ./unpaid_sales { UnpaidSales }
import ./words
import ./work_parts { Gallery }

view MyPaintingsScreen() at "/mine" in Shell {
  live mine = await Server.works.mine()
  live unpaid = await Server.debts.owed_to_me()
  var is_adding = false

  <title>{translate("My paintings")}</title>
  <header>
    <hgroup>
      <h1>{translate("My paintings")}</h1>
      <p>{translate("Where each one is, and when a member last saw it.")}</p>
    </hgroup>
    <button class="primary" on.click={@is_adding = true}>
      <Icon name={icons.plus}/>{translate("Add a painting")}
    </button>
  </header>
  if @mine.is_empty() {
    <p class="empty">{translate("Add your first painting, and then say where you've left it.")}</p>
  } else {
    <Figures mine={@mine}/>
  }
  <UnpaidSales unpaid={@unpaid} audience={:painter}/>
  <Group heading={translate("At venues")} shown={@mine.filter(work => work.status is :at_venue)}/>
  <Group heading={translate("With me")} shown={@mine.filter(work => work.status is :with_painter)}/>
  <Group
    heading={translate("Sold or lost")}
    shown={@mine.filter(work => work.status is :sold | :lost)}
  />
  if @is_adding { <NewPaintingDialog on.close={@is_adding = false}/> }
}

view Figures(mine: List<ShownWork>) {
  live stays = mine.filter_map(work => work.stay)
  live contradicted = @stays.count(stay => stay.is_contradicted)
  live longest = @stays.map(stay => stay.days_unseen).max()

  <dl class="stats">
    <div><dt>{translate("At venues")}</dt><dd>{@stays.size}</dd></div>
    <FlagFigures works={mine}/>
    <div>
      <dt>{translate("Contradictions")}</dt>
      <dd class.warning={@contradicted > 0}>{@contradicted}</dd>
    </div>
    <div>
      <dt>{translate("Longest unseen")}</dt>
      <dd>{@longest.map(count => words.days(count)) else "–"}</dd>
    </div>
  </dl>
}

view Group(heading: Str, shown: List<ShownWork>) {
  if not shown.is_empty() {
    <section>
      <h2>{heading}</h2>
      <Gallery works={shown}>
        view caption(work) { {words.whereabouts(work)} }
      </Gallery>
    </section>
  }
}
