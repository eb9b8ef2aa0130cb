// A hen who faces right, with her feet at (0, 0). Her pose follows what she's playing.
import ./egg { Call }
import ./hens { Hen }

const body = "M-29-44Q-21-42-17-34Q-6-28 4-35Q3-53 15-53Q26-53 25-39Q31-12 6-9Q-24-5-27-28Q-34-32-33-38L-27-36Z"

pub view HenPicture(hen: Hen, call: Call = :rest) {
  <g class="hen pose-{call.name}" style.color={hen.color}>
    <path class="legs" d="M-4-10V0H2M7-10V0H13"/>
    <g class="bird">
      <path class="comb" d="M7-50Q1-61 10-58Q13-67 18-59Q27-63 22-50Z"/>
      <path class="body" d={body}/>
      <path class="wattle" d="M24-38Q30-30 24-29Q20-31 24-38Z"/>
      <path
        class="beak"
        d={
          if call is :cluck | :squawk {
            "M24-47L35-50L27-42L35-36L24-39Z"
          } else {
            "M24-47L34-42L24-38Z"
          }
        }
      />
      <circle class="eye" cx="17" cy="-44" r={if call is :squawk | :growl { 3.6 } else { 2.4 }}/>
      <path class="wing" d="M11-27Q10-13-4-15Q-16-17-19-28Q-4-23 11-27Z"/>
      if call == :cluck {
        <path class="noise" d="M40-52Q45-43 40-34M48-58Q56-43 48-28"/>
      }
      if call == :squawk {
        <path class="noise" d="M38-58L52-74M43-46L64-49M40-33L56-22M22-70L25-88M2-66L-8-82"/>
      }
    </g>
  </g>
}
