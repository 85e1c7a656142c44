.desk { display: grid; align-content: space-between; gap: .6rem; padding: .9rem; font-size: .92rem }
