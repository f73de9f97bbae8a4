import ./interest { Interest }

// A picture of what a shop sells, about 22 pixels across and centered on the origin.
pub view Goods(interest: Interest) {
  <g
    class="goods"
    data-interest={interest.name}
    stroke="#33264a"
    stroke-width="1.2"
    stroke-linejoin="round"
  >
    match interest {
      :shoes => {
        <path fill={interest.color} d="M-10-7h6q1 4 5 3q3 4 8 5q2 1 2 4h-21z"/>
        <path fill="#fff" d="M-10 4h21v3h-21z"/>
        <path fill="none" stroke="#fff" d="M1-2l-2 2M4 0l-2 2"/>
      }
      :cake => {
        <path fill="#ffe3b0" d="M-10-1h20v9h-20z"/>
        <path fill="none" stroke={interest.color} stroke-width="2" d="M-9.4 4.5h18.8"/>
        <path fill={interest.color} d="M-10-1l15-6q4 2 5 6v2h-20z"/>
        <circle fill="#d92b3a" cx="2" cy="-7" r="2.6"/>
      }
      :hats => {
        <ellipse fill={interest.color} cy="4" rx="11" ry="4"/>
        <path fill={interest.color} d="M-6 4v-6q0-6 6-6t6 6v6q-6 2-12 0z"/>
        <path fill="#d92b3a" d="M-6 0q6 2 12 0v4q-6 2-12 0z"/>
      }
      :books => {
        <path fill={interest.color} d="M-11-5h22v13h-22z"/>
        <path fill="#fff" d="M0-5q-4-4-9-2v12q5-2 9 1q4-3 9-1v-12q-5-2-9 2v11"/>
      }
    }
  </g>
}
