.controls { display: flex; flex-wrap: wrap; justify-content: center; gap: 0.6rem 0.8rem }
.group { display: flex; align-items: center; gap: 0.3rem }
span { margin-right: 0.2rem; font-size: 0.82rem; color: #b9b6a9 }
.again { display: flex; margin: 0.6rem auto 0 }
