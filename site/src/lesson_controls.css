.controls { display: flex; flex-wrap: wrap; align-items: center; gap: 6px 12px }
.actions { display: flex; flex-wrap: wrap; gap: 6px }

label { display: flex; align-items: center; gap: 6px }
select { width: auto; height: 2rem; min-height: 0; padding-block: 0 }
