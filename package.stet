stet 56 sha384:658c0ceddce032c2ec93ad0d6c2df790ca35b82e3f3ce2910de0543e517042ed50e513aa28f6096ac7d51be6bb79e9c1

// The sites that the page may load from or send to. It checks each address against this as it runs (stet doc NEEDS, Pages).
limits site
  may connect to self

  // Her habits are a secret. So no other code can deal the kitchen again, make up a game to compare
  // with the real one, or try a route against her on a copy of it.
  only site/src/state/dealer may use site/src/rules/deal.deal
  only site/src/state/dealer may use site/src/rules/deal.Deal.rigged
  only site/src/rules/deal may use site/src/rules/recipes.recipe
  only site/src/state/session may use site/src/state/dealer.deal_kitchen
  only site/src/state/session, site/src/rules/diary may use site/src/rules/game.Game.rehearse
  only site/src/state/session, site/src/rules/diary may use site/src/rules/game.Game.risk_mouse
  nobody may use site/src/rules/game.actions_keep_her_secret

ui site/
