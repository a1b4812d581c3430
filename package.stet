stet 55 sha384:26ddffcae810c9e652173bd82c143449b901fbec22662ef3d37be99e9c436ea6b13803723d2f2c6d0cbd96cded67af8a

// All that this program may access. If its code needs more, stet check says what to add.
limits src/main.stet
  may listen on $--listen, config
  may read $--config, $BACKUP_SENT
  may edit $--data, data
  nobody may use saved_state.Tx.skip_proof

  // There's one way into the map and one way out, and each has claims on who may use it.
  only src/collector may use src/intake.accept
  only src/talk may use src/queries.answer
  only src/collector, src/talk may use saved_state.Database.state, saved_state.Database.change

  // And there's one way to change the plan.
  only src/talk may use src/changes.apply
  only src/changes may use src/waivers.Waivers.add, src/waivers.Waivers.remove, src/dates.Dates.put
  only src/state may use src/waivers.Waivers.new, src/dates.Dates.new
  nobody may use Udp.send
