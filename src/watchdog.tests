import ./samples { ash }

test "a calculation gets as long as it takes, unless it keeps being started in vain" {
  setup = Setup(samples.frame())
  var watchdog = Watchdog(setup, 3)
  for opened in 0..=3 {
    ticket = Ticket { owner: ash, piece: setup.job.root(), opened }
    watchdog.observe(Event { at: opened, station: ash, fact: :started(ticket) })
    watchdog.wait(1_000_000)
    expect watchdog.has_lost_hope() == (opened == 3)
    watchdog.observe(Event { at: opened, station: ash, fact: :abandoned(ticket, :silent, ash) })
  }
}
