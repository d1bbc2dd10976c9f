.picker { display: grid; gap: .375rem }
