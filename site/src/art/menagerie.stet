// Drawings of the gifts that are alive.
import ./brush { Line, Tube, cream, crimson, dark_wood, gold, skin, wood }

pub view Giraffe() {
  <path fill="#d29a3c" d="M20 112l2 41h6l2-41zM48 112l1 41h6l3-41z"/>
  <Tube d="M12 98Q5 106 6 120" color={dark_wood} width={1.2}/>
  <Line d="M45 28C45 50 44 70 39 85" color={dark_wood} width={4.0}/>
  <path
    fill="#f4c25c"
    d="M46 22C46 50 45 72 40 86C30 89 14 88 11 100L10 153h6L21 120Q38 126 56 120L61 153h6L68 104C68 84 61 54 58 28z"
  />
  <Line
    d="M52 39v2M54 68l1 3M47 82h1M59 84v3M50 96l2 1M61 103v3M37 97h2M23 98l2-1M17 110v1M30 111l2 1M45 111h3"
    color="#ad6428"
    width={7.0}
  />
  <Line d="M13 151h1M25 151h1M52 151h1M64 151h1" width={6.0}/>
  <Tube d="M50 13V7M56 13l1-6" color={wood} width={2.0}/>
  <path
    fill="#f4c25c"
    d="M45 20Q46 11 55 12Q62 13 73 23Q76 30 69 31L54 30Q45 28 45 20zM47 18q-7-1-6-7q6 0 6 7"
  />
  <Line d="M57 19h0" width={3.4}/>
  <Line d="M65 27l7 0"/>
  <path fill={crimson} d="M54 54l-11-6v12zl12-6v12z"/>
  <circle fill={crimson} cx="54" cy="54" r="3"/>
}

pub view Peacock() {
  eyes = "M16 25h0M29 17h0M44 13h0M60 12h0M76 13h0M91 17h0M104 25h0M36 31h0M84 31h0"

  <path fill="#2f9473" d="M60 50L8 35Q1 18 19 13Q36 2 60 4Q84 2 101 13Q119 18 112 35z"/>
  <Line d="M16 25L60 48L29 17M44 13L60 48L76 13M91 17L60 48L104 25" color="#a6dcae" width={1.0}/>
  <Line d={eyes} color={gold} width={11.0}/>
  <Line d={eyes} color="#1d3f94" width={6.0}/>
  <Line d="M56 66v8h-4M64 66v8h4M59 27l-3-5M61 27v-6M63 27l3-5"/>
  <path fill="#2664c4" d="M56 32a5 5 0 0 1 10 0q-2 9 3 15c6 10 2 21-9 21s-15-11-9-21q5-6 5-15z"/>
  <path fill={gold} d="M66 30l6 3-6 2z"/>
  <Line d="M62 31h0" color={cream} width={2.8}/>
  <Line d="M54 54q2 4 5 0q3 4 6 0M57 60q2 4 5 0" color="#8fc2f5"/>
}

pub view Elephant() {
  <Line d="M10 26Q4 34 6 46" width={2.0}/>
  <path
    fill="#9fa4b2"
    d="M10 74V30Q10 6 38 6H78Q96 8 97 30V74H83L81 42Q60 47 38 42L36 74H25L23 54L22 74z"
  />
  <Tube d="M106 26Q113 44 107 58q-2 9 6 9" color="#9fa4b2" width={7.0}/>
  <path fill="#9fa4b2" d="M103 37C84 42 80 8 98 7q16 2 14 25"/>
  <path fill="#bbb3c0" d="M93 12C74 2 72 38 88 38q8-4 5-26z"/>
  <path fill={cream} d="M101 34q5 10 16 7q-9 8-19-4z"/>
  <path fill={crimson} d="M34 6H70V30q-18 8-36 0z"/>
  <Line d="M38 9V27q14 6 28 0V9M52 13l5 6-5 6-5-6z" color={gold} width={2.0}/>
  <Line d="M103 21h0" width={3.4}/>
  <Line d="M14 72h0M19 72h0M28 72h0M33 72h0M87 72h0M93 72h0" color={cream} width={3.2}/>
}

pub view Crocodile() {
  <path
    fill="#376d37"
    d="M20 16l8 3-5 6 8 4-4 6 9 2-1 7 8-2 3 6 6-6 5 6 6-6 5 6 6-6 5 6 6-6 5 6 6-5 5 8H30z"
  />
  <path
    fill="#66a552"
    d="M18 6C20 36 30 48 52 48H106q5-9 13-1l28 1q7-4 7 5l-32 6 30 5q0 6-8 6H52C12 70 2 40 18 6z"
  />
  <path fill={cream} stroke-width="0.8" d="M128 58l4 3 2-4 4 4 2-5 4 5 2-6 4 5 2-7z"/>
  <Line d="M24 54Q34 66 54 66H112" color="#d4e39a" width={3.5}/>
  <Tube d="M54 62l-4 10h8M98 62l-4 10h8" color="#548f44" width={5.0}/>
  <Line d="M64 55h4M76 55h4M88 55h4M70 60h4M82 60h4M40 53l3 1" color="#376d37" width={2.0}/>
  <circle fill={gold} cx="113" cy="49" r="3"/>
  <Line d="M113 48v2M149 50h0" width={1.8}/>
}

pub view Python() {
  body = "M22 21C36 8 66 8 66 28C66 42 50 48 54 62C58 74 76 70 82 60S102 48 108 60S126 72 134 60"

  <Tube d="M130 65Q140 48 152 56" color="#b9ad3e" width={5.0}/>
  <Tube d={body} color="#b9ad3e" width={12.0}/>
  <path d={body} fill="none" stroke="#5f5a22" stroke-width="6" stroke-dasharray="2 11"/>
  <Line d="M11 28l-3 5-3 0M8 33l1 3" color={crimson}/>
  <path fill="#b9ad3e" d="M30 12C18 6 6 18 9 27C18 34 38 26 30 12z"/>
  <Line d="M16 18h0M22 24h0" width={3.2}/>
}

pub view Parrot() {
  <Tube d="M20 48V73M10 74H30M7 47H33" color={gold} width={2.5}/>
  <path fill="#2664c4" d="M12 38L7 66q8-6 12-24z"/>
  <path fill="#dc3a34" d="M13 14a9 9 0 0 1 17 2c2 14-1 28-11 29c-10-2-9-18-6-31z"/>
  <path fill={gold} d="M13 22q11 2 8 12l-11 10q-3-12 3-22z"/>
  <path fill="#2f9473" d="M10 32l11 2-11 10z"/>
  <path fill={cream} d="M28 12q10 1 7 12l-7-4z"/>
  <Line d="M23 14h0" color={cream} width={6.0}/>
  <Line d="M23 14h0" width={2.6}/>
  <path fill={cream} d="M50 8H69q6 0 6 6V26q0 6-6 6H50q-5 0-5-6l-6-4 6-3V14q0-6 5-6z"/>
  <Line d="M54 14l-2 12M59 14l-2 12M50 18h11M49 23h11M67 14v8M67 26h0" color={crimson} width={1.8}/>
}

pub view Poet() {
  <Tube d="M14 68l-2 7M104 68l2 7" color={gold} width={3.0}/>
  <path fill="#8c4a94" d="M8 58H92Q100 40 104 26q10-6 11 4L112 69H8q-4-5 0-11z"/>
  <Tube d="M70 55L46 47L32 55M70 56H20" color={cream} width={6.0}/>
  <Line d="M18 56l-4-7M31 55h-5" width={5.0}/>
  <Tube d="M72 53Q88 52 94 37" color="#2b5e63" width={14.0}/>
  <path fill={cream} d="M90 30l-3 12 11-9z"/>
  <circle fill={skin} cx="96" cy="21" r="10"/>
  <path fill={dark_wood} d="M85 17C84 4 106 5 108 18q2 10-5 13q-1-12-5-15q-6 3-13 1z"/>
  <Line d="M88 21q2 2 4 0M95 22q2 2 4 0M91 27h3" width={1.1}/>
  <Tube d="M96 42L90 60L82 66" color="#2b5e63" width={4.5}/>
  <path fill={cream} d="M66 64l14-1 2 12-15 1z"/>
  <Line d="M70 68h7M70 72h5" width={0.9}/>
}

pub view OrangeTree() {
  <Tube d="M60 90C56 70 64 56 60 34M60 52L50 36M61 48l9-12" color={wood} width={5.0}/>
  <path
    fill="#428a48"
    d="M16 35C0 32 4 12 20 13Q28 2 44 8Q60 0 76 8Q92 2 100 13C116 12 120 32 104 35Q92 41 80 36Q60 45 40 36Q28 41 16 35z"
  />
  <Line d="M26 19q3-4 7-3M55 12q4-3 8 0M84 15q4-1 7 3M46 32q4 2 7 0" color="#8cc777" width={2.0}/>
  <Tube d="M17 25h0M35 28h0M46 18h0M63 28h0M75 17h0M87 29h0M103 24h0" color="#f7952b" width={7.5}/>
  <path fill={cream} d="M46 90H74L70 115H50z"/>
  <rect fill="#2664c4" x="44" y="86" width="32" height="6" rx="2"/>
  <Line d="M60 97l5 6-5 6-5-6z" color="#2664c4" width={2.0}/>
}
