ul { display: contents }
