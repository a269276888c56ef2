// The stand, seen from above. Each vehicle drives up while its job is running.
import ../rules/flight { Flight }
import ../rules/forecast { Forecast }
import ../rules/holdup { holdup_on_stand }
import ../rules/jobs { Job }
import ../wording { lower }

fn description(flight: Flight) -> Text {
  if flight.arrival() is none or flight.departure() is not none { return "The stand is empty." }
  running = Job.all.filter(job => flight.progress(job) is :running(_)).map(lower)
  if running.is_empty() { "The aircraft is on stand." } else { "Under way: {running.join(", ")}." }
}

pub view Apron(flight: Flight, forecast: Forecast) {
  live running = Job.all.filter(job => flight.progress(job) is :running(_))
  live holdup = holdup_on_stand(forecast, flight)
  live has_stairs =
    flight.progress(:stairs) is not :waiting and flight.progress(:closing) is :waiting
  live has_bus = @running.has(:unloading) or @running.has(:boarding)
  live has_carts = @running.has(:bags_off) or @running.has(:bags_on)

  <svg class="apron" viewBox="0 0 360 300" role="img" aria-label={description(flight)}>
    <Ground/>
    <Vehicle name="stairs" is_here={@has_stairs} is_holdup={@holdup == :stairs}><Stairs/></Vehicle>
    <Vehicle name="bus" is_here={@has_bus} is_holdup={@holdup is some(:unloading | :boarding)}>
      <Bus/>
    </Vehicle>
    <Vehicle name="carts" is_here={@has_carts} is_holdup={@holdup is some(:bags_off | :bags_on)}>
      <Carts/>
    </Vehicle>
    <Vehicle name="van" is_here={@running.has(:cleaning)} is_holdup={@holdup == :cleaning}>
      <Van/>
    </Vehicle>
    <Vehicle name="tanker" is_here={@running.has(:fueling)} is_holdup={@holdup == :fueling}>
      <Tanker/>
    </Vehicle>
    if @has_bus {
      <path class="stream people" class.outward={@running.has(:unloading)} d="M92 122H128V100H170"/>
    }
    if @has_carts {
      <path class="stream bags" class.outward={@running.has(:bags_off)} d="M232 216H190"/>
    }
    <g
      class="aircraft"
      class.inbound={flight.arrival() is none}
      class.gone={flight.departure() is not none}
    >
      <Airframe/>
    </g>
  </svg>
}

view Vehicle(name: Literal, is_here: Bool, is_holdup: Bool, children: view()) {
  <g class="vehicle {name}" class.here={is_here} class.awaited={is_holdup}>children()</g>
}

view Ground() {
  <rect width="360" height="300" fill="#58626e"/>
  <path d="M0 0H360V40H0Z" fill="#1a86c9"/>
  <path class="waves" d="M-40 10H400M-20 19H400"/>
  <path d="M0 30Q45 22 95 28T190 27T280 29T360 25V44H0Z" fill="#ecd9ae"/>
  <path
    d="M0 104H360M0 168H360M0 232H360M60 44V300M120 44V300M240 44V300M300 44V300"
    stroke="#fff"
    stroke-opacity="0.06"
  />
  <path d="M180 66V300M168 66H192" stroke="#f2c230" stroke-width="2"/>
  <path
    d="M52 300V140L132 54H228L308 140V300"
    fill="none"
    stroke="#e8897f"
    stroke-opacity="0.6"
    stroke-dasharray="7 6"
  />
  <rect x="296" y="20" width="22" height="20" rx="2" fill="#fff"/>
  <rect x="316" y="27" width="14" height="13" rx="1" fill="#f0ede4"/>
  <circle cx="307" cy="30" r="7" fill="#1555b8"/>
  <path d="M307 26V34M304 29H310" stroke="#fff"/>
  <path
    d="M34 36h0M46 38h0M274 36h0M344 35h0"
    stroke="#6d8f4b"
    stroke-width="10"
    stroke-linecap="round"
  />
}

view Airframe() {
  <rect x="138" y="138" width="14" height="28" rx="6" fill="#1555b8"/>
  <rect x="208" y="138" width="14" height="28" rx="6" fill="#1555b8"/>
  <path d="M180 138L290 194L292 207L216 188H144L68 207L70 194Z" fill="#dfe5ec"/>
  <path d="M180 248L222 275V284L180 274L138 284V275Z" fill="#dfe5ec"/>
  <path
    d="M180 66C189 68 193 84 193 100V226C193 250 186 274 182 286H178C174 274 167 250 167 226V100C167 84 171 68 180 66Z"
    fill="#fff"
  />
  <path d="M172 86Q180 76 188 86L186 88Q180 83 174 88Z" fill="#0c2a4d"/>
  <path d="M170 108V224M190 108V224" stroke="#8fa6c2" stroke-width="1.5" stroke-dasharray="2 3"/>
  <path d="M180 236L183 268L180 290L177 268Z" fill="#1555b8"/>
}

view Stairs() {
  <rect x="132" y="92" width="36" height="16" rx="2" fill="#e8edf3"/>
  <path d="M137 94v12M142 94v12M147 94v12M152 94v12M157 94v12" stroke="#7b8896"/>
}

view Bus() {
  <rect x="68" y="78" width="24" height="70" rx="6" fill="#4db3f0"/>
  <path d="M72 83H88" stroke="#0c2a4d" stroke-width="4"/>
  <path d="M80 94V140" stroke="#fff" stroke-width="12" stroke-dasharray="11 6"/>
}

view Carts() {
  <rect x="190" y="211" width="40" height="10" rx="2" fill="#2a323b"/>
  <path d="M240 216V276" stroke="#2a323b" stroke-width="2"/>
  <path d="M240 210V258" stroke="#c79a62" stroke-width="16" stroke-dasharray="21 5"/>
  <rect x="233" y="264" width="14" height="17" rx="3" fill="#f2c230"/>
}

view Van() {
  <rect x="124" y="220" width="40" height="19" rx="4" fill="#58cf9a"/>
  <path d="M133 223v13" stroke="#0c2a4d" stroke-width="4"/>
  <path d="M150 223l2 4.5l4.5 2l-4.5 2l-2 4.5l-2-4.5l-4.5-2l4.5-2z" fill="#fff"/>
}

view Tanker() {
  <path d="M256 150Q244 160 248 176" fill="none" stroke="#1c232b" stroke-width="2.5"/>
  <rect x="249" y="94" width="20" height="14" rx="4" fill="#e5523b"/>
  <rect x="248" y="109" width="22" height="44" rx="10" fill="#f3f5f8"/>
  <path d="M259 113V149" stroke="#e5523b" stroke-width="4"/>
}
