phi,psi
65.2,27.2
-57.2,-56.7
-129.8,163.9
-130.2,135.9
-106.9,18.1
-153.3,167.3
-88.5,-4.2
-69.0,-36.9
-73.8,-28.0
-119.6,141.8
-57.5,-38.0
-174.1,165.2
-62.8,118.6
-101.9,31.0
-49.9,-38.6
-62.7,-54.8
-105.1,1.1
43.1,52.7
-64.2,-43.4
-118.7,1.4
-75.8,145.4
-64.3,-45.8
-110.5,129.7
-52.4,-51.7
-148.9,143.7
-125.2,150.9
-94.4,120.2
-58.2,-56.5
-91.9,113.5
-66.2,-45.3
-60.6,-46.1
-110.9,124.6
-57.6,-50.9
-57.8,143.8
-64.4,-44.1
78.0,17.3
-63.5,-27.1
-58.7,-33.4
-44.1,-28.1
-56.7,-44.1
-120.5,129.3
-71.9,-16.5
-69.5,111.0
-56.8,122.9
-115.5,162.8
-56.9,-40.5
-57.9,155.3
-96.3,-2.8
61.2,47.8
-69.0,-19.5
-61.3,-42.3
-54.8,-40.5
-73.6,119.7
-168.3,-175.1
-71.2,-43.1
-70.1,132.2
-89.5,-7.2
-65.9,-38.2
-67.7,149.8
-62.4,-36.8
-136.8,146.5
-109.8,173.1
60.6,21.9
-125.7,136.9
-97.4,-2.7
-60.8,-50.5
-95.8,119.0
-56.3,-46.8
-64.3,-44.6
-57.4,-55.5
-69.9,-35.4
-113.1,159.1
-64.4,-33.6
76.9,24.2
-69.3,-41.7
-87.7,-21.3
-60.9,-41.0
-85.6,117.1
-91.0,133.4
-70.1,126.1
-113.9,16.3
-70.9,-38.8
69.8,-0.6
-70.3,153.9
-121.2,157.4
-96.8,119.4
-59.5,149.3
-161.2,-178.1
-50.2,-40.9
-174.4,167.0
-61.8,-30.9
-142.6,153.0
-79.6,-37.0
-57.1,151.1
-69.1,175.0
-92.4,-17.6
-166.3,156.7
-64.6,-40.3
-110.7,127.5
-140.3,146.1
-91.2,118.4
-102.6,129.0
-78.1,123.7
-65.6,163.2
-108.6,-24.6
-97.7,132.8
-98.5,114.1
-41.8,141.6
-86.7,126.6
-51.7,156.0
-62.3,165.4
-107.0,164.4
-68.7,-44.1
-70.2,-41.3
-60.3,-44.2
-76.3,-32.6
-119.3,117.1
-128.0,152.6
-112.0,136.9
-59.5,163.5
-81.6,158.4
-64.1,136.1
-68.8,-32.5
-54.1,-46.7
70.9,-171.0
-116.4,21.1
-67.8,-46.5
-113.1,132.3
-73.3,164.4
-74.3,131.9
-55.0,152.1
-116.7,7.3
-74.5,135.0
-67.9,-37.5
-59.7,-45.0
-75.6,154.4
-56.2,-42.0
-68.4,-36.4
-57.5,133.3
-103.9,126.3
-62.7,-37.0
-133.2,154.0
-65.9,169.7
-150.2,166.7
-63.3,-45.8
-138.0,102.6
-67.9,112.7
62.6,0.7
-70.5,-45.8
-95.4,2.1
55.1,49.5
-57.1,176.0
-56.6,-44.5
-61.0,-40.2
-80.7,152.8
-59.5,-51.0
-65.6,-43.9
-60.2,-45.3
-61.5,-37.1
-88.0,3.9
-62.4,-31.4
-71.3,-27.2
-54.6,-34.8
-86.6,-15.8
-109.8,121.4
-76.5,135.1
177.6,-179.5
-135.5,174.0
-141.2,132.6
117.5,-171.4
-103.6,11.2
-45.2,-36.2
-53.2,-52.5
-88.4,85.0
-62.8,142.4
-84.1,-4.3
-75.3,150.8
-79.3,137.6
-71.9,-35.5
-65.5,-40.6
-51.7,-56.1
-137.0,109.7
-66.7,-39.6
-59.2,-40.8
-61.5,-35.3
-92.7,99.6
-92.5,146.4
-52.8,-39.0
-115.2,153.5
-69.7,-34.4
-79.9,-36.4
-136.1,145.3
-60.1,140.5
-129.2,115.7
-67.5,-41.0
-71.8,-42.2
-121.5,110.5
-87.1,137.3
-60.4,124.1
-61.9,-39.1
-132.4,138.5
83.2,5.4
-90.7,2.5
-70.7,132.0
-125.6,64.2
-91.1,-19.9
-97.6,150.7
-58.9,-47.4
-69.8,-39.8
-108.1,128.9
-74.7,119.7
-101.3,4.7
-120.4,149.8
-112.0,154.5
-124.5,149.6
-110.9,125.5
-142.6,113.3
-124.8,150.9
-68.5,145.4
-64.9,154.7
-63.4,-28.9
-102.6,7.1
-53.6,142.4
-57.4,-36.5
-69.7,-14.0
-120.8,51.9
-62.6,137.6
-47.4,-55.4
-67.1,-55.2
-127.2,119.2
-62.4,-39.6
-102.0,151.8
-124.6,31.1
-102.5,4.1
-61.6,-33.1
-45.6,158.0
-90.4,138.5
-94.9,-3.7
-154.7,144.5
-129.1,112.6
-55.1,-45.3
-59.1,-38.8
-141.5,127.2
72.2,29.1
-66.6,-47.3
-66.8,-28.8
-102.4,126.9
-69.9,-29.0
-61.6,-50.3
50.1,30.1
-96.7,146.4
-70.2,-24.8
-75.4,-61.2
-65.2,137.9
-136.5,130.7
-85.7,-17.1
-78.2,-44.4
-72.3,132.8
-89.0,79.7
-59.2,131.9
-82.3,96.6
-62.5,-37.1
-69.8,-32.6
-64.3,-43.3
-140.0,140.8
-88.8,93.8
-116.2,36.9
-141.4,142.4
-62.4,-33.0
-105.9,154.4
-63.9,-40.1
-91.8,125.9
-120.1,157.5
-98.5,4.2
-62.9,-61.8
-69.9,140.9
-52.9,-66.2
-147.6,134.8
-64.6,-48.5
-83.8,151.4
-141.7,140.2
62.3,20.2
-93.4,112.2
-110.3,132.8
-135.6,128.7
71.7,19.1
-117.0,109.4
-83.9,-22.4
-68.2,-48.8
-132.6,23.5
-88.2,165.3
-143.9,159.8
-55.0,126.8
-124.7,142.4
-61.0,-6.5
-107.3,-7.5
-59.9,-50.0
-68.8,-43.3
-114.2,78.8
-55.0,-45.0
-58.7,145.4
-77.5,96.6
-77.3,129.8
-66.2,-43.2
-58.6,-53.7
-76.7,147.4
-133.3,136.1
-61.1,140.5
-58.8,-56.4
-67.4,-42.4
-79.2,135.9
-69.6,-33.0
-83.7,-3.2
-85.7,111.9
-117.3,127.9
-63.1,-42.3
-62.2,-47.7
-73.6,-26.4
-58.7,-49.3
-130.0,142.6
70.1,40.8
-94.8,159.2
-58.2,-37.5
-60.0,-53.0
-68.6,146.5
-65.0,157.5
-69.7,-42.6
-56.8,-43.9
-63.5,151.0
-143.9,120.8
-113.2,127.5
67.0,27.6
-61.7,-52.1
86.4,0.9
-149.8,-176.7
-63.4,160.0
-53.1,-46.7
-56.2,121.4
-64.5,-63.6
-136.6,144.8
-75.6,-48.9
-56.6,-61.3
-83.1,-17.7
-76.2,-40.8
-81.0,148.4
-117.4,124.4
-59.2,-41.5
-106.6,15.1
-80.6,175.0
-127.2,149.7
60.4,31.1
-135.1,155.6
-66.5,154.4
-113.0,131.6
-69.3,134.0
-142.8,125.3
-129.2,160.4
-69.9,-35.6
-62.3,-35.1
-110.9,-0.3
-69.0,-40.9
-51.7,-33.2
65.0,22.8
-58.3,-40.7
-72.3,-18.4
-113.5,125.9
-61.1,-50.7
-59.9,-38.6
-63.2,-36.0
-113.3,121.7
-116.7,14.6
-61.2,140.8
-72.0,162.7
-135.7,135.5
-47.0,-50.7
-72.6,145.5
-80.4,145.3
-112.3,146.3
-71.1,100.8
-57.0,-34.5
-110.7,128.5
-61.5,-47.0
-122.5,111.7
-62.5,-44.6
-99.9,118.4
-51.7,-49.0
-47.6,117.6
-109.4,115.8
-64.0,-35.3
-68.2,-44.4
-68.5,88.8
-65.6,-34.5
55.2,29.7
-56.6,-43.6
61.0,177.7
-58.8,145.0
-85.8,3.1
-99.6,152.6
-65.4,-44.7
-86.2,160.4
81.9,174.9
-66.5,-25.9
-93.8,153.5
-127.3,53.3
-58.3,-44.6
-57.2,119.8
-65.4,143.2
-53.8,-46.3
65.8,24.7
-133.9,119.0
-85.3,17.1
-110.8,44.4
-63.9,-35.6
-60.8,-31.7
-100.7,166.9
-54.1,-50.3
-126.0,166.9
-66.4,150.3
-68.0,150.1
-114.6,147.9
-51.8,-41.2
-129.5,128.6
-25.8,120.1
-64.1,-38.1
-135.0,121.9
-67.6,-26.4
172.0,179.8
-72.8,-38.7
-65.6,-43.4
-101.4,-7.9
-60.5,-36.3
-132.2,146.6
-90.9,0.7
-137.5,146.1
-61.2,-44.4
-66.4,-26.4
62.4,24.1
-62.7,143.4
-71.7,-41.0
-88.4,118.9
-56.7,169.9
-100.7,66.0
-81.6,143.4
-61.2,-57.4
-73.8,167.3
-63.7,-43.4
-54.9,-39.8
61.1,173.7
-91.3,89.4
-70.1,148.5
-71.4,168.5
-64.4,150.9
-71.6,-40.5
-172.8,-171.4
-78.4,159.1
-58.3,-51.6
-129.8,127.8
-79.3,149.3
-76.6,124.3
-63.9,127.9
-115.6,132.1
-140.0,140.9
-65.8,-27.4
-49.6,137.2
-65.0,134.4
-97.3,109.2
-65.1,-48.3
-90.7,-25.5
-64.6,-43.2
-56.0,-62.0
-62.6,-47.3
-124.9,145.6
-115.7,3.3
-63.1,-41.2
-64.3,-26.5
64.5,41.6
-170.5,155.8
71.9,23.8
-134.5,124.4
-58.0,150.7
-64.8,150.5
-104.6,151.2
-60.6,-36.8
-79.5,132.1
-163.6,-179.2
-125.2,134.7
-78.0,-43.3
-85.8,138.7
-66.8,-42.7
-61.9,-51.8
-127.5,117.1
-96.0,12.0
-64.0,-26.9
-92.1,-24.4
-116.0,121.1
-56.2,-56.9
-58.1,133.6
-111.1,-9.0
-62.1,-62.6
-58.9,-44.0
-109.7,177.7
-57.8,-49.7
-110.7,85.3
-134.4,-177.0
-68.5,160.5
-117.8,123.4
-146.5,143.1
-138.0,150.8
-69.8,-21.3
-72.4,-27.9
-101.9,141.6
-81.3,-21.1
-103.3,70.4
-147.6,141.1
-61.8,168.6
-60.3,-49.0
-55.8,-65.9
-116.5,119.1
-69.5,-50.6
-66.9,-35.2
-62.5,-43.0
-58.1,-32.1
-118.6,109.8
-70.0,141.8
-66.0,-38.1
-66.1,-17.5
57.1,27.2
-73.1,-12.3
-75.6,-37.4
-95.5,-25.7
-119.5,83.1
-76.8,144.8
-82.6,87.8
-89.1,2.6
-59.8,-26.3
-111.6,137.9
-56.7,-47.2
-66.9,152.5
72.5,26.4
-137.6,169.0
-66.8,155.4
-148.1,149.7
-81.9,176.0
-72.5,-16.4
-103.2,166.8
-136.2,141.0
-64.6,-29.7
-122.1,134.4
-73.6,122.8
-88.9,92.0
-142.7,154.1
-76.4,121.4
-67.1,-43.0
-95.4,132.7
-57.3,131.7
-67.5,145.1
-131.1,156.4
-118.6,101.7
-71.6,-42.4
-139.3,133.7
-48.8,142.5
-58.7,-33.7
-91.3,-1.3
-63.4,-38.2
-114.1,153.0
-95.8,-25.5
-117.8,146.9
-141.4,166.0
-65.4,-47.6
-58.1,-32.8
-156.4,139.6
-69.0,-40.4
-60.5,-48.7
-95.5,0.1
-54.8,-46.7
-69.4,122.7
-59.8,-44.8
-73.4,-38.0
-100.1,136.2
-145.6,165.6
-57.5,149.6
-113.0,110.1
83.9,159.6
-79.3,132.1
-119.5,109.6
-84.4,-23.8
-56.4,131.2
-59.0,-47.5
-56.0,-43.8
-84.2,-18.0
-87.6,-11.1
-72.7,-0.8
-60.8,-40.3
-64.0,-45.2
-62.9,-39.7
-67.3,124.4
-52.2,-45.4
-82.8,-37.3
-65.9,-48.2
-145.7,161.5
-83.7,133.9
-67.7,-31.8
-119.5,128.8
-100.3,-9.5
-57.9,-64.8
-131.3,139.1
-116.2,121.6
-100.2,4.2
-132.9,-179.2
-69.4,148.5
-60.1,-51.4
-51.3,-44.9
-57.2,-49.1
-136.7,164.6
-63.4,-37.7
-83.0,-39.5
-58.8,-49.0
-56.6,-44.4
-70.8,-37.1
-56.1,-53.2
-66.9,166.7
-118.1,126.0
58.1,37.6
54.7,62.0
-55.5,-42.3
-133.2,119.1
-86.9,-24.4
-68.6,-42.4
-111.7,147.0
-63.8,-43.0
-112.9,24.7
-75.7,-35.7
-76.9,-18.5
-125.5,153.4
-61.3,-54.5
-74.9,145.8
-96.6,121.8
-76.6,-36.1
-80.6,127.9
-62.3,-41.5
-90.8,-5.9
-85.1,139.3
87.5,149.3
-153.8,143.3
-74.0,170.1
-78.4,-36.4
-56.8,-51.6
-65.9,146.5
-75.2,-44.2
-139.4,141.4
-129.1,105.5
-94.4,-14.2
-56.3,-43.3
-141.8,143.4
-84.1,152.9
-102.9,127.8
-86.6,-19.8
-70.9,151.3
-135.8,137.0
-54.7,-47.1
-142.1,155.6
-56.5,-32.7
-126.8,157.4
-94.6,140.3
-176.2,159.7
-72.0,-39.2
-108.3,124.9
-54.5,-49.0
-86.8,127.1
-124.3,114.0
62.2,2.1
-85.3,-1.5
-109.5,0.1
-73.1,-21.4
-73.1,-38.0
-63.2,-47.1
-156.2,95.6
-122.2,126.6
-61.7,141.2
-98.0,162.8
-52.0,126.3
-91.5,-8.9
-73.8,-40.0
-60.9,-43.1
-73.6,-23.1
-95.2,110.2
-118.8,124.9
-81.8,135.3
-156.5,160.2
-60.3,169.3
-87.4,140.4
-78.7,151.5
-60.0,-34.5
-100.5,-14.9
-62.0,-51.3
-79.8,2.6
-112.5,103.1
-107.8,0.7
-63.8,-23.6
-92.5,153.4
-69.1,-42.4
-140.4,166.2
-64.7,-33.0
-119.0,29.3
-129.7,137.4
-117.9,109.4
54.1,34.7
-38.9,132.0
-64.8,-45.1
-60.6,-59.5
-129.8,159.7
-63.5,-36.3
67.8,22.7
-68.2,118.9
-75.6,-37.3
-113.8,133.7
-68.0,-33.0
-144.1,167.5
-114.1,101.7
-77.0,-50.0
-69.3,-35.6
-73.8,146.0
-99.4,-13.0
-60.7,-49.4
-70.4,-46.0
-116.6,139.0
-69.6,143.2
-100.4,142.4
-116.8,155.2
-70.5,164.1
-64.5,-46.8
-62.0,-27.0
-60.9,-51.0
-122.3,149.6
-177.3,177.2
-59.0,150.7
-43.4,-48.8
-126.4,131.6
-61.1,-17.7
-46.4,-59.5
-64.0,-36.5
-71.4,-35.4
-74.8,145.4
-85.9,-6.6
-84.9,-14.8
114.5,141.3
-132.3,170.5
-76.1,-36.3
-118.8,126.4
-62.2,152.8
-111.2,130.9
-62.3,-48.4
-68.6,14.4
-93.7,-178.6
-69.9,148.7
-73.7,135.2
-66.7,-21.7
-135.1,118.3
-57.2,-51.7
50.4,34.1
-50.7,136.8
54.6,45.2
-73.2,-23.5
-62.9,-38.5
-57.5,134.4
-61.9,-58.1
-102.3,4.1
-144.2,110.6
-53.6,-50.2
-81.9,-20.3
-87.8,110.3
-83.6,142.1
-67.2,-178.3
-82.8,147.5
70.0,24.0
-51.7,146.5
-62.9,-39.5
-69.8,-29.3
-73.2,139.0
-106.9,128.2
-116.9,152.1
-107.6,114.9
-65.1,-41.9
-77.3,140.0
-134.5,158.7
-116.0,125.6
65.8,22.1
-109.8,123.1
-54.0,-59.6
-134.4,115.0
-137.5,169.8
-147.5,63.9
-109.4,13.3
-60.0,-57.7
-74.7,-25.3
-84.6,134.7
-77.8,-29.7
-68.1,140.2
-48.2,-36.0
-57.1,-34.8
-70.8,125.5
-70.5,141.1
-32.9,138.0
-130.3,131.6
-77.3,159.8
-69.2,-51.9
-110.8,113.4
-113.7,126.1
-79.8,-33.8
-109.3,38.0
-114.9,167.2
-66.8,157.2
-88.6,-12.7
-52.4,-54.7
-87.3,-7.5
-60.8,-45.5
-59.5,165.7
-66.4,-53.1
-118.7,158.6
-55.4,-48.2
-129.2,158.1
-52.3,121.6
63.7,30.0
-51.8,-40.5
-61.8,-47.8
-69.7,-22.9
-58.5,-31.7
-70.0,-42.2
-134.4,142.8
-60.3,-48.4
-78.0,-42.1
-94.1,6.9
-71.0,-28.6
-127.2,155.2
-77.0,-42.1
-62.8,176.2
-66.7,-31.8
-79.9,-33.8
-56.0,-47.9
-66.0,-41.1
-62.5,-49.0
-71.7,168.3
-78.8,137.4
-56.3,-40.2
-83.9,-16.2
-67.5,-30.6
-73.7,135.6
-64.8,-44.4
-84.8,123.5
-108.7,11.2
-57.4,-54.0
-105.2,139.7
-66.2,-33.1
49.4,48.6
-92.8,-2.0
-133.5,143.1
-45.4,142.4
-107.9,116.2
-67.9,-38.4
-89.5,130.5
-77.5,139.7
-160.9,179.4
-141.4,93.2
-53.6,-52.8
-67.3,-45.5
-106.3,144.9
51.2,38.2
-111.9,142.1
-98.4,10.8
-105.7,141.0
-68.2,121.9
-64.6,-44.0
-63.4,-17.8
-90.6,-0.7
-84.7,-21.9
-81.4,-7.6
-56.3,-59.6
-137.9,135.4
-117.1,153.6
-88.0,-172.9
-96.9,131.1
-62.8,156.5
-117.5,135.1
-53.0,151.5
60.6,31.8
-77.7,-30.2
-87.6,13.3
-52.8,137.8
-62.7,135.2
-58.8,-54.6
-64.9,136.0
-57.7,-53.4
-66.4,141.2
-58.5,-42.1
-78.9,-18.9
-164.2,171.2
-127.4,144.2
-47.5,-33.8
-62.2,-40.6
-69.8,-43.3
-122.4,127.2
-167.0,126.0
-85.8,-0.4
-114.3,122.1
-58.2,134.9
-58.2,-47.7
176.9,-179.4
-75.4,-11.4
-66.4,-39.6
-163.7,141.5
-82.6,128.2
-80.1,-30.3
-56.5,124.8
-54.0,80.0
-134.6,142.0
-69.2,-40.9
-65.2,-36.7
-151.2,-177.6
-50.1,139.3
-85.2,124.8
-96.5,147.3
-134.0,150.2
-136.3,137.7
-155.2,166.6
-55.5,-42.3
-98.7,135.4
-58.8,-31.6
-60.8,-34.4
-65.3,124.8
-110.9,114.4
-73.3,146.9
-98.4,106.7
-139.0,144.3
-65.6,-39.2
-127.2,142.5
-99.3,3.4
60.8,37.5
-56.2,-42.8
-78.1,-27.3
-65.5,-50.0
-64.2,-40.7
-82.0,-8.2
-94.7,2.7
-66.7,-19.8
61.2,35.2
-108.7,125.9
-179.7,176.6
-64.8,-31.3
-71.4,-28.5
-112.4,139.6
-62.9,155.2
-96.0,127.5
-82.7,128.0
-114.9,158.5
-104.8,153.2
-100.7,11.1
-116.9,40.6
-63.6,-41.5
-60.0,-52.6
-93.7,115.9
66.5,21.5
-91.8,133.1
-111.8,23.5
-117.7,124.3
-59.8,-41.7
-53.0,155.6
-52.7,-65.6
-72.2,-41.9
-70.6,-18.0
-131.7,140.0
-107.7,136.1
-69.7,-37.1
-60.0,-45.2
-63.1,-48.9
-60.6,126.9
-144.3,165.7
73.5,161.1
-68.1,76.5
64.0,45.3
-76.3,-22.3
-61.5,-38.6
-60.2,-23.9
-156.1,146.3
-102.0,130.0
-105.7,125.1
54.0,49.1
-77.7,-7.0
-105.0,114.7
-71.7,-42.7
-120.4,144.5
-120.8,171.9
-50.9,149.8
-103.0,8.7
-46.1,158.4
-159.6,102.6
-73.5,127.2
-85.2,134.2
-67.9,-36.1
-65.6,-51.0
-58.7,-56.5
-76.0,138.1
-121.0,160.5
-89.9,145.6
-78.7,148.7
-65.9,-39.5
-67.9,148.9
-66.7,-34.0
-127.3,150.9
-144.0,144.1
-129.1,10.1
-92.6,-18.0
-148.6,166.2
-175.8,152.8
-67.2,-50.7
-61.3,-57.7
-116.9,83.3
-54.8,-46.2
70.8,-171.7
-62.2,-49.9
-58.8,-55.9
-122.4,129.2
-145.0,134.4
-65.9,-39.2
-107.1,8.0
-139.3,129.1
-159.1,-173.4
-66.5,133.7
-65.7,-51.1
-59.9,-51.8
-67.8,-38.0
-50.8,134.6
-80.2,150.9
-59.5,120.1
-66.3,-31.6
-109.9,171.2
-126.6,103.0
-59.8,-34.0
-61.2,-42.7
-62.1,129.4
-135.5,136.0
-96.8,4.8
-129.2,137.8
-63.2,-51.1
-70.8,124.0
-69.0,-44.1
-69.1,-172.6
71.8,20.0
-74.3,-30.8
-105.8,134.8
58.3,35.2
-112.7,96.9
-63.8,-45.2
-124.0,138.2
-72.6,-30.1
-171.9,-178.5
-145.9,152.5
-67.9,127.1
-95.3,-19.3
-152.3,150.2
-60.4,-51.1
-61.1,-19.3
-131.8,129.5
-71.2,-39.1
-62.3,-44.3
-63.6,138.5
70.7,18.6
-85.9,-13.7
-52.6,141.5
-73.5,-32.0
-130.1,151.8
-64.1,-36.0
-59.6,-40.6
-68.6,-9.2
-61.5,-53.0
-69.0,129.1
-82.2,135.0
-59.0,134.8
-63.5,-46.7
-78.6,171.2
-66.1,-26.1
-64.0,-49.3
-113.4,148.1
-68.9,135.9
-59.4,-40.9
-69.0,-39.5
72.3,26.8
-114.3,116.5
-110.6,147.2
-54.4,143.0
-92.4,67.4
-177.2,173.3
-99.1,140.4
-59.7,-49.8
-56.5,-34.3
-109.3,38.7
-93.0,7.4
-59.7,-39.4
-89.9,64.2
71.0,34.8
-81.0,-41.7
-74.6,124.2
-91.2,148.7
-69.8,132.6
-64.3,140.7
-97.7,-23.3
-73.1,159.4
-62.6,140.6
-61.8,-44.4
-63.6,-40.8
-96.5,76.7
-146.1,164.4
-42.0,142.4
-66.6,-35.5
-51.9,-41.8
-71.2,-23.1
-83.2,-5.7
-67.5,-15.2
-94.9,-15.8
-51.4,-49.6
-101.4,152.3
-121.7,132.4
-85.6,117.6
-110.5,159.0
-118.8,176.6
-55.7,-42.8
-110.1,56.5
-60.6,-46.5
-100.0,1.3
-106.0,123.4
-84.9,146.6
-72.5,137.0
96.1,-173.9
-66.6,-47.7
88.5,-173.8
-67.6,-25.6
-100.4,-0.6
-63.0,-42.3
-103.8,127.6
-130.2,129.3
-62.7,-42.6
-65.5,-40.1
-54.3,-57.7
-84.3,117.8
-79.9,163.4
-93.6,2.8
-59.5,-57.3
-82.8,157.7
-122.8,158.3
-58.2,-56.2
-66.1,-52.2
-41.7,-57.2
-121.2,139.5
-69.1,132.9
-73.2,-27.7
-71.8,-43.5
-66.5,-42.1
-91.3,152.2
-101.2,9.4
-85.4,-20.6
-65.4,-44.3
-67.3,-31.8
-57.9,-48.7
-105.7,79.1
-70.3,145.8
-115.7,118.9
-104.0,132.6
-103.4,131.9
-54.3,152.8
-120.4,116.3
-88.3,150.6
-132.6,113.5
-99.0,110.1
-53.5,-40.8
-73.0,155.3
-93.7,122.5
-71.1,-37.1
-68.7,-46.7
-93.8,-8.1
-116.7,93.3
-96.9,126.9
-68.9,104.5
-96.4,139.7
-174.5,143.9
79.0,142.6
-70.4,-34.7
-61.5,-43.8
-58.0,140.2
-66.0,-38.7
55.6,38.1
-81.9,143.9
-49.0,-53.9
-56.1,109.1
-61.9,-50.7
-64.9,-50.2
-70.0,-39.0
-117.2,106.6
-66.2,-35.6
69.2,23.2
-95.3,-3.6
-127.9,130.2
-70.7,-54.5
-65.5,-56.4
-59.6,140.7
-55.4,-48.3
-145.8,141.1
-60.3,-42.2
-58.5,147.7
-69.8,-46.9
-69.1,117.6
-80.4,-24.8
-79.4,-28.6
-60.9,-44.6
-117.2,103.4
-67.6,-43.8
-98.5,137.5
-122.2,153.1
-77.8,138.5
-102.4,-10.2
-69.8,103.2
-72.1,-35.3
-63.4,-36.8
-91.1,-1.3
-119.8,125.0
-67.9,-27.4
-67.8,-57.8
-61.8,-32.1
-66.7,147.7
-94.3,0.3
-53.2,148.6
-57.8,-40.1
-101.0,15.7
-125.1,150.6
-97.8,103.0
-65.9,-46.9
-88.8,140.8
-88.3,-34.8
-53.7,-64.5
-70.9,-50.6
-66.2,-45.9
-110.8,151.5
-69.8,158.6
-66.2,-36.1
-103.8,11.2
-122.7,136.5
-80.1,124.5
-126.7,125.1
-61.6,-24.2
-100.5,2.1
-65.7,-41.4
-72.9,140.7
-59.1,-42.9
-68.2,-33.4
-56.4,-48.9
-161.7,-171.5
-82.5,161.0
-64.2,-46.0
-60.0,135.8
-64.4,-48.1
-157.2,173.6
-103.2,117.1
-106.8,100.9
-82.3,154.3
-66.4,149.9
-121.7,167.7
-63.8,-43.7
-59.9,-37.4
-74.4,-44.4
-106.8,170.3
48.6,-170.6
-114.9,136.6
-58.5,-45.5
-70.8,109.1
-118.6,169.0
-66.5,-33.7
-73.3,148.0
-60.3,-36.2
-66.8,122.4
-122.2,163.3
-166.7,175.7
-76.6,-42.3
-95.7,147.7
58.7,29.3
-141.5,127.2
-70.1,-40.4
-57.4,159.5
55.1,43.5
-67.3,-29.4
-110.0,152.9
-61.8,-35.3
-133.9,146.6
-59.8,-33.8
-117.7,152.7
-97.9,146.0
-125.5,162.3
-69.6,-36.8
-76.3,-25.5
-87.9,144.8
-75.8,145.6
-65.8,-38.1
-149.8,147.5
-54.4,-53.5
-129.9,168.1
-58.8,-46.5
-134.7,-171.2
-65.4,-42.4
-74.1,59.0
-63.7,-37.3
-84.3,-14.3
-68.6,-31.8
-75.1,-30.4
-145.7,162.9
-156.9,161.1
-70.2,124.4
-64.0,-54.7
-140.8,131.6
-121.0,158.4
-76.7,55.3
-65.3,-39.7
-78.4,124.7
-102.6,148.5
-62.6,166.0
-64.0,-32.7
-68.9,-31.5
-91.8,110.5
-55.7,-52.5
-58.8,150.1
-119.8,13.3
-64.0,-37.6
-81.3,145.7
-111.3,157.6
-113.8,124.7
-128.0,141.2
-62.8,165.1
-61.7,-62.3
-63.5,-28.6
-62.8,-34.1
-103.2,112.2
-65.2,-40.3
-121.2,126.6
-69.1,-50.7
82.8,12.2
-67.0,147.3
-56.7,145.3
-95.6,-5.7
-122.2,120.8
-67.9,-43.3
60.1,40.6
-125.7,144.4
-132.8,-178.8
-56.6,-39.6
-52.2,131.2
-142.1,76.4
-113.7,10.4
-65.1,-49.7
-70.7,144.2
-92.8,132.9
-78.7,141.9
-61.6,172.9
-61.4,-44.2
-80.2,153.9
-64.6,-61.9
-66.8,-40.7
-58.9,146.2
-63.4,-47.2
-66.1,135.7
104.7,165.1
-70.5,154.0
-50.4,-50.3
-62.2,-30.8
-120.5,147.7
-65.3,-35.0
-72.1,-45.7
-125.7,149.3
-58.3,-45.0
-125.3,146.1
-124.9,136.9
-103.4,124.4
-64.8,-29.7
-87.1,152.1
-60.2,-37.8
-64.6,-21.9
-62.8,-48.8
-68.0,-22.4
-116.8,131.2
-64.2,-9.1
-105.1,114.6
-76.5,-32.1
63.9,27.4
-136.6,76.7
-51.8,-50.1
-110.6,119.9
-90.0,0.2
-82.3,135.9
-79.5,151.9
-121.3,176.8
-69.3,154.1
-68.7,159.2
-66.8,-39.3
-54.8,-40.6
-125.9,177.0
69.5,20.9
-68.9,135.6
-71.8,-30.6
-55.9,-41.5
-87.7,13.7
-60.6,-29.8
-68.1,-31.2
-61.1,-43.7
74.1,11.7
-62.4,-39.9
-85.6,140.8
-106.7,123.2
-124.1,138.7
-66.3,-43.6
-66.5,131.7
-123.1,128.7
-118.0,137.8
-144.4,158.0
-57.7,-50.4
-61.6,133.4
-69.9,-32.0
75.4,178.2
-50.2,115.5
-71.7,157.7
-58.8,-60.0
-91.1,-7.9
-67.7,-42.9
-60.2,-1.8
-61.7,131.1
-52.9,-34.5
-110.4,173.9
-61.4,167.2
-59.3,-40.8
-138.8,148.4
-61.9,166.2
-68.8,146.7
-64.0,-39.0
-63.0,-42.3
-157.6,173.3
-110.0,127.0
-52.4,-49.5
-62.9,-46.2
-92.7,-14.7
-62.2,143.8
-91.3,127.2
-129.8,125.7
-90.9,-11.1
69.8,172.5
-66.7,-53.5
-68.0,-31.9
-61.1,-44.3
-103.0,106.2
-62.9,-41.6
-84.0,114.2
-60.3,-50.3
-104.6,130.6
-116.1,139.7
-72.0,-2.6
-119.1,146.5
-76.4,-32.7
-88.0,155.1
-56.2,-46.4
-63.0,122.9
-86.7,4.7
-76.8,126.3
-97.3,17.8
-55.9,-40.3
67.6,25.8
-143.6,168.4
-125.4,137.5
-64.2,-32.3
-49.5,-48.7
-97.0,3.8
-62.3,-28.4
-63.7,111.5
52.9,39.4
-59.3,-51.1
-115.9,154.4
-65.9,-38.2
-90.4,124.9
-82.4,-8.5
-51.6,120.7
-66.3,-44.1
-71.9,112.1
-87.8,143.3
-83.2,-8.6
-69.0,-32.9
-91.9,19.9
-54.5,-43.9
-108.3,-13.0
-69.5,139.9
-47.0,148.2
-65.7,-33.0
56.4,55.7
-156.2,-179.6
-59.1,-39.9
-169.7,171.2
-107.7,74.3
-137.7,161.4
-161.8,179.6
-121.6,126.9
-69.4,145.1
-174.9,177.3
-118.5,121.2
-71.4,-44.9
-135.7,115.2
-51.8,-53.7
-104.5,140.4
-131.6,135.1
-44.4,147.4
-55.2,-52.4
-61.4,-36.9
-69.6,-32.2
-68.8,-28.8
-67.5,137.9
-94.0,5.5
63.2,157.6
-71.7,-23.9
-108.7,113.4
-59.2,-45.6
-70.8,-30.6
-151.2,147.3
-61.1,-36.6
-75.9,144.1
-78.1,168.3
-50.9,-47.3
-57.2,-54.0
-63.6,-16.3
-67.7,-44.1
-99.1,142.6
-85.7,-9.0
-64.7,-41.6
-57.4,-36.9
66.5,38.9
-61.8,-37.9
-163.4,142.3
-74.4,142.4
-69.7,-51.7
-111.8,105.2
-71.7,-46.9
-54.6,143.2
-82.4,-14.1
-71.1,-33.3
-59.2,-32.4
55.4,52.0
-75.5,16.4
-74.7,124.0
-129.3,117.1
104.6,-167.6
-70.7,146.0
-118.8,-4.8
-62.3,-35.9
-74.7,-26.7
-131.4,-176.8
-76.7,4.2
-64.3,-43.4
-119.4,123.6
-91.7,-26.5
-91.8,162.3
-128.7,145.6
-86.0,154.6
58.1,46.4
-48.7,117.5
-87.5,10.2
-62.5,133.1
-98.8,-3.4
-68.3,-39.8
-129.0,160.7
-90.3,87.8
-72.1,-48.2
-60.8,140.1
-70.1,-47.9
-71.3,135.3
-111.7,1.8
-45.6,123.3
-132.2,126.4
-149.2,174.6
-69.3,-39.3
-127.5,128.2
-109.4,0.5
-121.6,130.1
-117.3,12.6
-116.2,150.2
-61.3,-37.1
-154.7,168.7
-111.1,110.2
-117.5,92.0
-75.3,131.9
-66.6,152.7
-113.5,118.7
-75.9,-42.9
-102.1,134.5
-176.0,-170.4
-68.2,-46.2
-58.2,-45.0
-122.6,166.1
-51.9,-39.2
-162.1,-163.5
-59.6,-45.0
-64.3,-51.3
-81.6,-45.5
-62.8,169.6
62.3,16.2
161.1,-175.4
-67.5,126.3
-60.0,-50.2
-60.6,-30.7
-53.6,-41.6
-81.5,-9.6
-85.2,-14.8
87.1,4.8
-70.2,-33.2
-91.6,8.8
-138.0,136.2
-64.4,-42.4
-67.4,-31.0
-52.4,-52.3
-136.5,136.1
-56.2,-51.6
-116.0,86.5
-108.2,133.3
-94.7,137.2
-109.9,28.6
-151.0,162.3
64.9,34.1
76.3,145.2
106.7,179.2
-65.4,-48.1
-141.8,149.4
-122.5,120.2
-63.4,142.7
-130.5,177.9
-90.0,-16.6
-132.9,124.1
-64.2,158.8
-69.7,-59.1
-69.7,143.2
-59.7,-39.6
65.5,15.0
-61.6,-31.9
-69.8,123.3
-113.8,75.7
-62.1,-26.0
-72.8,133.6
-58.7,169.3
-90.6,7.1
-72.5,113.9
-56.0,-47.1
61.6,19.5
-90.2,103.5
-42.9,-53.0
-109.6,149.3
-93.4,130.9
-58.0,-48.6
-49.9,-50.5
-141.7,148.9
-130.9,179.1
-64.6,-42.2
-106.5,91.6
-59.8,149.8
-64.3,-37.8
-65.5,156.6
-52.8,149.9
-60.0,-47.1
-76.6,165.0
-73.9,150.1
-125.9,136.4
-62.5,-44.8
-59.1,-31.6
-64.3,-44.3
-71.9,-32.3
-118.5,165.5
-106.3,133.4
-120.4,101.2
-61.1,-48.9
-72.5,-57.4
-56.9,145.1
-65.0,115.2
-55.8,-41.4
-70.3,-46.6
-73.2,-17.0
-131.7,141.6
-147.4,141.0
-120.4,173.3
-77.3,-11.4
-84.0,157.1
-69.8,-36.1
-130.0,107.1
-56.4,-25.7
-104.1,49.3
-147.0,152.7
-95.4,-8.1
-68.8,-36.7
-48.8,-49.8
-64.7,-37.9
-89.8,-16.9
-79.6,137.0
73.7,168.2
-91.5,-4.5
-54.0,-40.2
-76.0,153.3
-73.5,-35.4
-48.9,-62.2
-54.9,-54.1
-100.1,5.6
-68.0,-43.3
-142.6,139.5
-109.7,135.1
-125.9,130.8
-131.4,-174.1
-103.2,104.8
-61.9,137.3
-68.7,-36.8
-51.8,-36.5
-65.1,-42.8
-57.1,-47.7
-109.2,144.6
-63.4,157.8
-107.6,2.9
-58.5,-44.4
62.9,25.7
-71.1,131.1
-126.4,175.4
-57.5,-38.4
-150.6,138.9
-99.7,30.2
-69.6,-32.7
-39.5,155.2
-103.6,135.2
-113.4,120.5
-115.2,156.6
-113.4,139.7
-57.6,-39.6
75.8,153.5
-104.5,96.6
-63.2,-45.9
-66.8,164.2
-56.5,120.5
-74.9,122.6
-86.9,4.6
-55.8,-40.1
-62.3,-46.5
-71.9,-51.6
-60.1,-52.6
-115.7,129.5
-59.6,-46.0
-129.8,147.9
-69.2,-33.3
-74.1,-38.2
-67.0,-27.4
-73.0,129.1
-128.5,147.0
-53.6,-50.3
57.0,31.2
-120.4,142.3
-104.4,99.9
-55.8,-41.3
-86.8,-14.0
-51.8,126.2
-67.9,-45.0
-61.3,-36.3
-69.8,-44.0
-88.5,-8.5
-75.8,152.4
-131.0,140.8
-102.0,131.4
-128.0,143.6
-99.2,31.9
-62.5,-34.5
-83.9,173.4
-60.9,-56.4
-70.0,-43.7
-71.1,143.5
-77.9,125.3
-58.7,-45.4
-71.1,-35.4
-59.0,-50.9
-62.6,132.0
-52.7,-48.4
-120.3,169.3
-91.0,162.7
-58.6,148.2
-103.5,98.0
-63.1,-15.0
-100.1,137.5
-78.4,128.3
64.9,7.9
-91.9,-24.2
75.9,2.7
-64.1,-32.8
-124.1,118.6
-52.9,-50.4
53.2,55.6
-61.2,-45.9
-49.3,-49.3
27.2,56.9
-128.0,95.2
-62.2,-58.2
-107.4,6.4
-143.2,152.4
-95.7,1.7
49.8,54.5
-77.7,13.4
-106.9,113.9
-51.3,-40.6
-59.3,-52.5
-112.0,23.7
55.0,53.8
-98.2,-7.9
-55.9,145.5
-88.2,-14.0
-72.6,-30.5
-69.2,-41.2
-62.6,140.4
-138.9,65.9
-61.2,-26.9
-55.2,131.4
-54.3,129.3
-103.1,-6.5
-113.5,152.8
-66.6,174.0
-60.6,157.4
-116.6,-3.3
-40.7,-59.9
-58.8,138.2
-70.5,-36.9
78.0,149.9
-57.2,135.2
-98.1,3.2
-110.4,136.7
54.4,27.6
62.7,39.4
-96.1,8.3
-124.1,140.6
-132.9,131.9
-123.2,140.0
-56.8,-47.1
-50.5,-53.0
-58.5,-43.8
-102.6,129.1
-60.6,-26.6
-51.8,-29.5
-74.4,-2.7
110.6,-139.2
-68.4,139.7
-87.0,-33.5
-52.0,-41.1
-66.3,-54.2
-105.8,137.3
-75.7,-26.8
-41.4,-52.8
-124.6,168.4
-68.9,-39.6
-119.6,172.0
-78.8,145.0
-77.4,137.6
-111.3,164.9
-152.3,145.7
-113.8,111.7
-74.6,160.5
-71.8,-19.9
-63.3,-40.9
-74.5,128.9
-92.1,120.1
-54.2,-57.8
-138.2,162.7
-134.1,154.4
-66.7,-29.0
-53.3,164.3
-64.9,-50.8
-115.6,145.6
-61.0,146.8
-66.3,-36.7
-66.0,-46.1
-56.6,-52.6
69.6,36.3
-59.1,-44.0
-65.0,-42.3
101.4,-159.6
-82.6,-14.4
-104.4,139.5
-65.4,-35.6
-50.9,127.9
-62.2,-3.1
-62.6,-43.5
-64.5,-39.3
-126.8,152.8
74.0,4.7
-73.7,-36.7
-114.7,70.3
-63.3,149.7
-105.0,154.8
-76.2,-21.6
-49.4,-56.6
-101.6,6.6
-127.9,154.9
-116.6,116.9
-74.8,-36.7
-70.6,-53.2
-65.6,-34.5
-95.2,156.9
-87.4,-25.9
-59.5,137.5
-67.1,-34.4
-135.2,154.2
-80.1,-21.4
-52.9,125.6
-137.2,166.2
-66.3,-32.0
-84.5,-12.3
-54.0,-38.1
74.7,24.6
-49.1,-58.3
-87.2,116.7
-129.6,142.8
-62.7,-45.2
-121.1,178.1
-117.3,134.4
-45.6,-48.5
-84.5,53.4
-60.0,-44.1
-74.4,-21.4
-58.2,-48.0
-131.8,154.4
-71.4,124.6
-129.5,77.5
-111.4,114.8
-129.8,132.6
64.1,37.5
-149.7,142.2
-78.5,-37.5
-66.8,-51.9
-107.3,117.5
-146.9,131.7
-73.6,160.6
-69.4,161.3
-87.9,140.4
-126.0,115.0
-75.0,136.9
-65.7,-41.8
-54.5,-50.2
-59.2,118.5
-101.1,6.4
-58.8,-42.1
-71.0,145.7
-104.7,129.0
-119.6,132.8
-70.3,138.3
-92.6,-30.2
-117.1,139.0
-86.8,-21.3
-72.4,119.4
-67.1,-46.3
-84.7,171.7
-95.3,5.3
-58.8,-57.9
-128.2,168.4
-112.2,134.5
-96.5,-12.0
-72.9,-26.1
-86.4,105.5
-94.1,0.1
-55.2,-29.8
-63.2,144.8
-63.5,-51.0
-60.4,-38.9
-124.6,131.5
61.4,166.4
-63.1,-39.5
-66.2,-39.4
-95.4,117.7
175.9,164.4
-52.1,-38.2
-114.7,115.3
-125.3,133.3
-95.3,136.3
-110.9,87.2
-75.0,123.6
-66.7,-35.6
-70.9,-34.0
-82.0,111.9
-162.9,161.2
-79.8,-7.2
-63.9,-35.2
-69.9,-40.7
-86.4,18.3
-78.0,139.0
-118.9,30.9
-135.0,120.0
-96.3,137.2
-79.0,140.8
-116.1,162.1
-113.4,-1.4
-95.4,118.4
-64.6,-39.9
-101.9,5.2
54.0,43.0
-63.2,129.0
-73.6,123.3
-63.1,-37.2
-134.2,127.6
-122.2,132.0
-57.3,-45.3
-75.4,-20.0
-122.5,124.0
-123.0,130.0
-63.9,-37.7
-147.2,134.2
-62.4,-32.0
-63.1,-36.3
-53.2,-39.4
-66.4,-54.0
-49.4,-55.0
-131.9,153.6
-72.8,-47.1
-54.3,-43.0
-79.6,152.5
-66.9,-45.2
62.2,32.5
-122.8,68.7
-130.9,130.7
96.7,-178.0
-63.0,-52.4
-72.8,-36.4
-63.6,-32.8
-72.3,-25.2
-61.4,-44.3
-72.2,127.6
-64.0,-30.2
-105.4,130.2
-111.3,115.5
-57.1,-45.1
-62.4,151.8
-93.1,149.5
-61.3,-44.9
-72.3,-34.2
-56.4,-44.7
-56.5,139.0
-63.9,-39.8
-73.2,-38.1
94.2,-179.4
116.5,-170.6
72.2,135.6
-90.7,-10.0
-62.4,-50.9
-64.1,-42.5
80.1,11.7
-82.6,-6.4
-116.5,128.1
77.3,-157.5
-60.3,-48.4
67.2,25.3
-75.7,-31.8
-87.3,-5.7
-52.2,124.1
-100.4,5.2
-72.2,-38.7
-89.9,-19.8
-71.4,-42.3
-143.1,152.5
-129.2,134.8
62.8,26.2
-63.0,-46.2
-131.8,40.7
-55.3,-40.4
-46.4,147.0
-66.8,153.4
-107.9,95.7
79.8,13.1
-61.1,-35.7
71.4,4.4
-122.2,134.2
-63.9,-48.6
-60.5,159.8
-71.3,-35.0
-86.5,145.6
-83.3,-22.8
-127.1,42.8
-78.9,-47.4
-57.1,144.1
-68.5,-39.8
-86.4,163.8
-71.7,-27.6
-66.4,128.9
-67.0,-37.6
69.2,35.7
-56.5,-45.4
-138.5,110.9
-101.3,138.3
-144.4,137.5
-65.2,-34.3
-62.3,-40.1
85.7,176.8
-63.2,-30.0
-77.0,-28.5
-97.8,152.0
-179.4,140.7
-59.2,-37.8
-97.9,14.4
-120.8,127.9
-103.3,127.8
-58.4,-39.5
56.4,19.8
-64.7,-50.9
64.5,34.0
-65.6,-31.1
-79.3,-15.6
-51.2,-48.2
-98.5,12.1
-69.6,-47.4
92.1,176.6
-75.1,155.1
-77.7,-40.7
-72.2,-41.9
-105.7,138.5
-136.0,151.1
-107.0,19.0
-96.7,-7.0
-115.7,159.3
-66.8,133.6
-68.2,-28.4
-55.5,-47.3
82.0,160.4
-77.0,-13.5
-64.8,-48.1
-96.0,131.9
-79.0,132.9
-107.2,136.3
-131.5,114.3
-73.9,-39.9
-71.3,143.5
-115.9,5.8
-66.9,-22.9
-46.4,141.0
-102.5,129.2
-93.2,21.0
-71.4,-43.8
-52.9,-54.1
-60.6,-46.9
-61.3,130.1
-63.4,174.8
157.8,-172.8
-58.1,-52.8
-71.7,138.2
-69.2,156.0
-111.7,147.5
-100.5,163.5
-99.3,129.0
-61.7,-40.2
-60.5,133.1
-63.1,152.3
-80.2,-5.5
-57.8,-42.1
-75.2,-7.9
-63.2,-42.0
-55.7,-36.9
-43.1,151.9
-47.0,-42.7
-139.2,129.1
-156.5,129.3
-107.9,32.8
73.5,-175.7
-54.2,-42.9
-58.5,-39.8
-67.3,-30.7
-97.1,39.4
-78.8,-31.9
-58.6,-37.5
-109.6,9.5
-67.2,-47.0
-157.4,137.3
-129.2,168.9
-94.9,8.7
-65.6,-34.6
-71.5,164.4
-60.5,-28.3
-46.6,-45.7
-97.8,92.9
-134.4,117.4
-76.3,-31.5
-64.5,-32.1
-105.7,129.4
-66.8,-18.3
-76.5,-36.7
-70.1,-44.5
-83.9,-27.9
-64.8,-31.5
-84.1,-8.2
-101.8,112.7
-63.2,129.7
-73.4,160.6
-137.5,107.7
-103.6,114.7
-159.0,174.6
-60.8,129.9
-44.7,-34.2
-62.9,-34.6
-55.2,114.3
-146.3,131.7
-70.1,-36.7
59.1,36.3
-71.1,26.5
-89.6,138.9
-82.3,-0.8
-99.6,129.6
-59.4,164.9
-75.0,131.0
-61.1,-50.9
-114.6,152.0
-85.7,-9.9
-132.3,146.5
-59.0,-51.5
-137.7,-173.8
-70.2,-48.0
56.1,46.6
-53.7,-45.3
-67.2,110.3
-115.0,95.8
-79.9,-28.3
-60.3,-55.4
-117.3,133.4
-104.1,18.2
-95.0,115.7
-55.5,-38.8
-120.4,132.7
-94.1,106.1
-78.6,128.6
-55.1,-43.6
-106.3,127.4
-121.9,117.0
-67.3,120.2
-54.3,-47.3
-126.6,168.3
-112.9,81.9
-74.8,-31.7
-138.3,107.6
-66.7,-54.0
-63.0,-39.7
-69.1,139.8
81.3,-167.5
-63.4,133.1
-63.8,-35.4
-78.1,-6.8
-53.8,-30.7
-100.9,119.2
-65.3,-35.8
-63.6,132.9
-76.0,-35.1
-54.7,-57.3
-85.2,114.5
-143.2,166.4
-103.1,135.3
-96.7,15.3
-83.0,70.5
-57.5,-43.0
-160.1,141.7
-122.7,140.0
-91.5,18.9
-77.3,160.5
-63.5,-58.5
-93.5,66.7
-69.9,141.8
-63.2,-49.8
-66.8,-32.6
-89.8,158.4
-103.7,158.3
-62.4,-51.2
-75.3,-11.4
95.8,-163.3
-126.8,144.9
-73.3,-38.5
-94.0,138.5
-54.6,-50.0
-70.4,-36.6
-117.9,9.1
-128.9,128.9
-121.3,125.2
-64.5,129.2
-55.2,-40.5
-73.1,137.7
-71.4,-34.5
-63.1,157.6
-64.7,149.3
-58.3,149.6
-118.7,167.5
56.5,36.8
-149.7,131.6
-124.7,112.4
-119.7,133.0
-54.4,140.3
-80.6,149.3
-62.3,-30.0
-140.3,71.1
-54.2,-36.1
-61.7,-40.9
-65.0,138.4
-119.8,19.7
-53.5,-59.7
-57.7,-46.4
-111.0,104.9
-117.7,129.4
-135.4,80.7
-139.0,124.4
70.6,21.9
-55.6,-51.5
-121.4,146.9
-49.9,-39.1
-58.7,128.9
-78.1,128.8
-57.7,-39.9
-63.8,-29.1
-67.3,-51.1
-86.0,133.2
-74.0,-31.9
-62.4,-48.9
-47.7,-41.2
-141.9,166.7
-90.0,146.3
-55.8,129.2
-54.3,-40.2
-53.9,114.0
-59.4,-38.8
-68.9,-53.4
100.8,-174.3
-67.1,151.6
-65.7,-32.4
-72.3,-26.0
-64.6,-38.8
-153.2,140.1
-63.0,142.8
-77.7,135.7
-132.2,169.6
-127.8,129.4
-76.2,143.6
-66.0,136.6
81.3,-174.4
-106.5,24.6
-57.6,-55.0
-104.7,6.4
-52.8,-31.9
-133.2,141.5
-67.5,11.3
83.3,-170.3
-74.8,-20.0
-94.5,-21.4
-64.7,-31.6
-64.9,-39.7
-59.8,-41.6
-118.6,143.1
-109.5,71.5
-73.0,150.3
-60.7,-52.5
-76.0,144.7
179.9,173.7
-60.9,-34.6
-71.9,144.6
-79.8,-19.9
-72.3,-45.2
-92.4,5.3
-66.2,-50.7
-98.8,-22.4
-97.9,8.8
-57.6,-51.7
-66.2,-50.9
-125.8,107.5
-52.9,-42.8
-59.1,152.1
-101.5,8.1
-141.1,128.3
-130.4,135.4
-58.0,138.5
-61.2,-40.6
-87.9,150.5
-55.3,-53.2
-76.4,171.8
-70.2,102.9
-129.9,20.4
-94.1,62.2
-69.7,-43.3
-61.3,-44.8
-95.8,-12.2
-66.8,-29.2
-70.0,-38.2
60.0,26.0
-72.5,-41.7
-64.3,-32.8
-110.4,30.1
-88.5,-2.8
110.9,-178.0
-116.5,86.2
-67.2,145.7
-63.5,124.4
-97.2,140.4
-177.4,145.3
-128.1,158.4
-59.2,150.1
-73.4,140.3
-129.6,138.4
-48.7,-59.0
-55.2,-46.1
-68.9,-40.5
-68.6,132.5
-87.1,-2.5
-63.9,147.3
-130.6,137.0
-120.8,5.7
-55.3,-43.7
55.2,22.5
-103.6,126.8
-49.1,-47.3
73.3,-2.8
176.6,179.9
-57.6,-42.2
-97.7,1.1
-80.3,-11.0
-63.9,-34.9
-121.7,127.9
-58.4,-47.9
-69.9,130.9
-112.1,134.2
-62.2,-61.0
-125.9,138.1
-97.1,-22.2
-51.0,-44.4
-58.8,-49.3
-131.2,39.3
-140.8,141.0
-96.9,4.3
-76.2,151.3
-93.5,-12.5
-100.7,117.7
-64.3,141.7
-124.3,143.6
-63.3,-48.1
-88.0,-1.2
-74.2,-10.9
-78.0,132.1
54.7,52.2
-75.7,139.3
-84.8,36.3
-65.0,-47.4
-137.6,126.3
-130.4,147.2
56.0,23.5
-89.8,51.5
-68.3,-32.6
-85.6,146.3
-108.1,115.4
-86.1,134.5
-62.1,-27.4
-62.7,160.5
-124.4,170.9
-79.5,-15.9
-68.1,134.5
-59.7,-38.7
-84.8,125.1
-60.7,-43.2
-68.8,-23.5
-61.2,-40.4
-91.1,8.8
-71.1,-34.8
-60.6,-32.9
-74.5,159.2
-114.6,113.4
-134.2,137.7
-54.3,-55.8
-104.9,166.7
-74.8,-30.0
-62.1,-43.7
-58.2,-39.8
-104.6,1.1
-54.3,141.3
-116.2,12.8
-34.1,134.8
-73.8,-23.1
-55.8,-45.2
-126.6,109.1
-129.4,146.2
-55.1,-53.3
-64.6,-33.4
-71.1,-38.8
-66.3,-35.2
-155.6,154.4
-72.2,-17.3
76.9,-174.0
-91.2,59.5
68.9,24.4
-58.9,-53.2
-71.1,127.2
-61.5,143.6
96.2,-170.6
-67.9,-37.5
-52.5,148.9
58.9,46.0
-161.1,151.7
-126.3,59.5
-67.2,-33.1
-99.9,148.5
-95.6,127.4
-66.7,123.8
-82.3,159.0
-101.4,140.7
-61.2,135.4
-139.8,150.7
-60.7,-34.0
-103.8,-10.4
-141.7,159.5
-121.7,149.8
-68.1,-50.4
-137.5,146.1
95.2,-161.5
-151.3,117.6
-119.2,125.5
-59.7,144.1
-64.3,164.3
-58.0,122.1
-62.5,-42.4
-131.5,140.0
-146.1,138.3
-97.4,153.6
-70.1,153.8
-136.3,132.3
-100.9,140.7
-51.9,161.0
-75.7,-28.2
-65.3,-42.8
-66.2,116.1
-138.9,131.5
-60.0,-30.2
-67.6,-30.1
178.9,179.0
-105.6,2.9
-62.2,-39.9
-94.7,50.3
-75.6,-25.5
-64.0,-39.7
-57.3,-43.2
-71.8,125.9
-68.5,-37.6
-118.4,150.4
-99.3,122.0
-130.7,124.1
-69.9,140.1
72.7,158.5
-132.5,160.2
-75.9,-13.6
-117.2,142.8
-67.3,-31.4
-48.3,-62.3
-78.1,-29.8
-57.8,-42.6
-124.4,162.3
-58.8,-32.3
-135.8,115.6
-69.4,-43.3
-143.3,157.1
-131.5,118.6
-64.0,139.8
-64.0,-52.6
-64.0,-53.1
-131.4,155.4
-58.5,129.9
-59.1,-37.0
-98.2,-1.5
-58.3,171.8
-62.0,-37.8
-100.6,138.3
-59.8,-36.3
-54.1,-52.3
-63.4,-35.4
-73.5,-39.2
-65.3,-39.8
-133.7,117.1
-161.6,164.4
-58.8,-40.5
-88.5,-9.0
-60.3,-36.0
-67.0,137.3
-68.9,-35.9
-69.0,-57.9
58.9,19.8
-155.6,142.4
63.6,39.8
-64.0,-36.7
-56.9,-62.0
-64.9,-48.2
-55.9,-38.8
-74.4,138.1
-64.4,-42.4
64.1,22.5
-153.2,152.8
-67.8,-27.7
-103.8,-7.3
-89.1,175.6
-76.1,141.6
-59.7,-40.9
-63.5,152.3
-59.0,152.6
75.2,162.7
-57.9,-61.8
-120.3,131.3
-81.1,-9.5
-109.1,163.1
-99.6,-7.6
-86.2,154.5
-70.8,148.7
-110.8,141.3
-60.5,118.0
-63.0,-46.1
56.9,39.7
-76.2,-32.8
-64.6,162.1
-67.3,153.9
-75.1,-20.1
-90.0,135.2
-69.6,-35.7
-125.4,108.5
-133.3,116.9
179.0,157.9
-104.1,65.8
-65.6,-34.5
-67.1,-29.2
-55.7,-42.7
-67.5,163.2
-128.2,136.5
-58.4,-36.8
-73.0,-38.9
-65.6,145.6
-67.0,-27.4
-55.6,-21.9
-68.4,-29.6
-64.8,-34.4
-125.3,138.0
-58.9,145.7
-73.5,-28.1
-157.6,133.1
-68.2,147.2
-101.0,2.0
-60.1,118.9
-101.0,8.7
-130.7,140.3
68.6,34.9
-73.3,-11.9
-66.9,150.5
-64.1,130.9
-75.3,149.7
-55.6,-47.9
-69.8,-45.0
-63.3,-52.2
-128.4,150.9
-58.9,-45.7
-97.4,135.3
-65.7,-30.3
-86.2,145.5
-73.1,139.1
-63.7,-35.9
-74.1,154.9
-53.4,-47.7
-81.1,-11.4
-116.9,117.1
-151.9,122.1
-63.9,-37.4
-139.7,130.0
-69.0,-42.5
-113.8,145.8
-83.7,-23.5
-81.6,-36.4
-62.9,-52.1
-93.5,-7.4
-125.1,135.5
-105.4,20.1
-169.0,-167.6
-63.6,-42.2
-70.9,144.1
-63.9,131.1
-98.6,132.9
-55.2,-40.6
-66.5,-49.4
103.8,164.0
-63.0,-34.7
-66.4,-43.1
-102.2,-17.3
-77.8,155.5
-70.1,115.6
-60.9,-58.9
-61.9,173.6
-155.2,155.6
-137.3,164.7
-71.6,-46.7
-89.8,14.7
92.0,-169.5
-61.7,151.2
-139.0,142.1
-79.2,152.7
-140.1,161.4
-99.9,-4.7
-107.0,16.3
-86.7,-12.7
-66.1,149.3
47.1,66.6
-133.6,-177.6
-66.5,-32.5
-124.3,125.5
-125.5,164.3
-66.3,-37.4
-89.6,-4.6
-83.2,164.9
-56.5,-41.0
-79.8,127.7
-68.1,-41.5
-169.4,147.2
-103.1,5.5
-52.4,-51.8
-68.4,-44.9
-124.2,168.9
-76.8,142.1
-93.3,153.9
-58.0,-50.5
-151.1,142.6
-103.0,125.4
-83.7,-28.0
-79.2,155.1
-47.0,-50.7
-84.2,8.6
-55.4,-45.5
-84.6,150.9
-77.9,-32.2
-57.9,-49.3
51.6,38.4
-45.5,126.2
-64.6,-42.6
-119.7,123.0
-58.2,-41.2
-65.3,-31.4
-102.5,163.4
-107.4,-2.8
-56.3,-49.5
-41.1,103.9
-63.9,141.1
-65.0,-36.0
-57.2,-36.4
-76.9,163.4
-58.1,-47.5
-74.0,150.9
-74.0,-2.0
-67.3,-42.0
-54.8,-57.5
-117.8,14.3
-59.0,-47.8
-71.3,3.3
-119.0,122.1
-80.0,-22.9
-62.0,169.9
-129.3,137.5
-62.2,107.3
-62.7,-39.6
-77.4,-12.3
-72.1,154.5
-114.5,124.8
-116.5,160.4
-51.4,-47.8
-102.0,143.7
-62.2,-52.5
-170.8,165.3
-166.1,163.5
-51.6,-45.6
-87.6,3.1
-71.7,-26.8
-70.8,129.2
-65.6,120.8
-50.6,-59.7
67.3,42.6
-103.6,112.0
-56.7,-48.2
-80.9,135.9
-58.6,0.9
-108.0,120.0
-139.7,45.6
-82.6,-18.0
-78.8,-10.9
-137.5,66.4
-122.0,113.9
-59.8,-23.4
-130.3,137.8
-70.1,-39.9
-79.7,174.2
-106.1,138.8
-131.6,155.7
-138.2,132.7
-74.9,145.6
-113.8,10.5
-59.1,-47.9
-57.7,-48.6
-72.4,-35.9
-131.0,141.0
-60.3,-28.3
-76.3,-40.6
-65.8,-54.8
-54.5,-32.8
-52.8,-52.5
-75.2,-36.4
-69.3,-47.6
-61.4,-37.9
-58.6,162.0
-61.9,-45.6
-62.9,-37.3
67.5,5.8
-133.2,148.1
-50.2,-49.7
-110.6,116.8
-103.9,24.6
57.9,19.9
-145.0,108.0
-57.3,131.6
-44.3,-51.6
-63.0,149.3
46.4,58.4
-74.5,-42.2
-66.9,-173.9
-67.2,-29.8
63.0,21.3
-65.1,-42.6
-79.0,-12.5
-63.7,136.7
-87.1,84.3
-68.2,-39.7
-65.0,-43.4
-45.4,157.9
-68.1,-41.2
-122.3,136.5
-76.7,129.9
-50.0,111.5
-76.2,160.8
-71.8,141.8
-55.1,-46.8
-114.6,145.9
-119.7,133.3
-69.8,-37.7
-53.8,-46.3
-60.3,156.6
-83.6,-36.6
-58.4,152.5
-73.1,143.3
-110.4,109.1
-126.4,148.1
-56.0,144.8
-117.1,118.8
-115.9,151.0
-86.6,-6.6
-56.3,-35.8
-59.8,-41.7
-165.3,140.6
-75.7,157.9
-160.4,176.4
-65.1,153.5
-124.1,125.8
-97.8,-8.4
-74.5,-38.7
-173.8,-173.9
-69.2,-33.1
-93.1,137.2
-67.0,-43.4
-71.7,164.5
-166.8,169.8
51.8,43.9
-76.5,-26.8
-119.7,161.2
-69.3,-38.9
-113.9,127.8
-89.5,7.3
-52.6,-41.5
-76.3,139.1
-93.3,160.7
-68.0,-29.5
-68.6,-32.8
-101.4,-4.7
-72.9,-32.7
-148.5,153.2
-64.2,-45.0
-60.2,-40.1
-65.7,-54.3
-75.4,80.5
-85.7,-20.9
-56.8,142.9
170.3,144.5
-100.2,13.6
-66.5,-40.6
-63.1,-59.1
37.3,54.8
66.9,25.5
-76.2,-33.4
-143.8,159.2
61.8,166.0
-94.0,-5.2
59.6,179.1
-57.4,-44.2
-62.0,-42.0
-131.8,131.4
-71.4,-36.4
-75.5,123.4
-124.7,145.5
-64.5,-41.2
-112.2,25.1
-71.3,-28.0
-66.9,-32.8
-58.6,-40.4
-137.3,172.0
-113.9,125.6
-65.8,-40.4
-101.4,3.5
-122.6,147.7
-95.5,146.1
-98.6,107.0
-84.1,114.6
-137.5,132.5
-74.5,88.6
-63.7,-34.5
53.1,54.2
-55.2,-35.4
-123.5,136.7
-81.9,152.3
-171.5,132.0
-133.6,82.5
-110.4,143.4
-119.0,110.7
-109.2,1.2
-106.8,148.4
-73.6,127.2
-64.0,-40.3
-94.0,115.5
-45.3,118.3
-60.8,-45.0
-70.9,116.2
-72.6,-52.5
-69.1,157.8
-92.1,-7.1
-85.2,-5.9
-58.8,-43.7
-120.3,121.3
-97.9,147.1
-74.0,-41.3
-108.3,-4.6
-69.3,-35.9
-67.2,131.0
-74.7,131.5
-68.0,-34.3
-75.4,-25.7
-63.1,145.5
-69.8,-23.2
-61.4,152.0
-61.8,-42.4
-139.4,72.2
-70.9,-32.6
-80.5,-3.2
-135.3,137.4
-110.7,138.3
-79.8,156.4
-64.2,-37.0
-55.1,-58.6
-126.5,147.2
-99.6,121.4
-78.9,-8.7
-109.9,129.8
-61.3,-46.0
-79.2,106.6
-69.9,-33.7
-57.8,-27.4
-149.8,124.3
-153.2,149.0
-60.4,-53.3
-56.1,-62.8
-140.0,163.8
67.8,26.2
-60.2,-43.0
-53.9,-48.2
-159.4,174.9
-71.7,-26.2
-63.8,-41.3
-55.9,-51.3
-57.6,-44.0
-75.4,151.5
-61.4,-42.8
-125.8,148.1
-129.9,130.1
-94.1,-7.6
-109.4,87.7
-143.4,139.9
-55.3,-60.8
-93.1,15.9
-80.8,-7.5
-56.8,-51.9
-62.1,-33.9
-57.5,-22.0
175.8,156.6
-85.7,-35.9
-77.6,-16.9
-65.1,-44.3
-75.0,-37.0
-163.8,142.4
-65.6,-26.1
