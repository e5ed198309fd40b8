.controls { display: flex; flex-wrap: wrap; align-items: center; gap: 6px 12px }

label { display: flex; align-items: center; gap: 6px; font-size: 0.875rem }
select { width: auto; height: 2rem; min-height: 0; padding-block: 0 }
