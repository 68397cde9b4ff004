// The inductions behind `Timeline.goes_on`, each for one sector.
part of timeline

proof fn Timeline.keeps_origin(self, step: Step, sector: Int, moment: Int) {
  require moment <= @now()
  decreases max(0, moment)
  claim @then(step).origin(sector, moment) == @origin(sector, moment)

  if moment > 0 {
    @keeps_origin(step, sector, moment - 1)
    if @steps[moment - 1] is :restore(restore) and restore.moment < moment {
      @keeps_origin(step, sector, restore.moment)
    }
  }
}

proof fn Timeline.takes_step(self, step: Step, sector: Int) {
  claim @then(step).origin(sector, @now() + 1) == @origin_after(step, sector)

  @keeps_origin(step, sector, @now())
  if step is :restore(restore) and restore.moment <= @now() {
    @keeps_origin(step, sector, restore.moment)
  }
}

proof fn Timeline.keeps_last_write(self, step: Step, sector: Int, moment: Int) {
  require moment <= @now()
  decreases max(0, moment)
  claim @then(step).wrote(sector, moment) == @wrote(sector, moment)
  claim @then(step).last_write(sector, moment) == @last_write(sector, moment)

  @keeps_origin(step, sector, moment)
  @keeps_origin(step, sector, moment - 1)
  if moment > 0 { @keeps_last_write(step, sector, moment - 1) }
}
