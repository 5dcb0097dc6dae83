header { display: flex; flex-wrap: wrap; justify-content: space-between; align-items: center; gap: 0.5rem }
.opener .instrument { max-width: 100%; height: auto; font-weight: 600; text-align: start; white-space: normal; overflow-wrap: anywhere }
.changes { display: flex; justify-content: end; gap: 0.25rem }
.set-aside, .used { white-space: normal; overflow-wrap: anywhere }
.set-aside p { max-width: 24rem; font-size: 0.85rem }
.opener { display: flex; flex-wrap: wrap; align-items: center; gap: 0.2rem 0.5rem }
.figure > * { white-space: nowrap }
.used { margin-block: 0.2rem }
