.enroll { flex: none; max-width: 17rem }
.enroll input { min-width: 9.5rem }
li { flex-wrap: wrap }
