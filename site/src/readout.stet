// The panel that shows the moon's day, and where its grains are.
import ./reading { Reading, day_length }

pub view Readout(reading: Reading, shows_slopes: Bool) {
  census = reading.census

  <section class="readout" aria-label="The moon now">
    <p class="mood {reading.mood.name}">{reading.mood.words}</p>
    <dl>
      <div class="day"><dt>"One day"</dt><dd>{day_length(reading.rate)}</dd></div>
    </dl>
    <div class="shares" aria-hidden="true">
      <span class="on-moon" style.flex-grow={census.on_moon}></span>
      <span class="in-flight" style.flex-grow={census.in_flight}></span>
      <span class="escaped" style.flex-grow={census.escaped}></span>
    </div>
    <dl class="census">
      <Count class="on-moon" label="On the moon" grains={census.on_moon}/>
      <Count class="in-flight" label="In flight" grains={census.in_flight}/>
      <Count class="escaped" label="Escaped" grains={census.escaped}/>
      <Count
        class="total"
        label="All grains"
        grains={census.on_moon + census.in_flight + census.escaped}
      />
    </dl>
    if reading.season is some(season) { <p class="season">{season.words}</p> }
    if shows_slopes { <SlopeKey/> }
  </section>
}

view SlopeKey() {
  <div class="key">
    <div class="ramp"><span>"Level"</span><span>"15°"</span><span>"30°"</span></div>
    <p>"Arrows point downhill. Past the dotted line, spin beats gravity."</p>
  </div>
}

view Count(label: Str, grains: Int, ...div) {
  <div ...><dt>{label}</dt><dd>{grains.with_commas()}</dd></div>
}
